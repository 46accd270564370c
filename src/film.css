text { font-family: "Helvetica Neue", Arial, sans-serif; fill: #3b3530; }
.page { fill: #f3ece0; }
.panel { fill: #fffcf6; stroke: #e2d7c4; }
.title { font-family: Georgia, serif; font-weight: bold; }
.heading { font: bold 22px Georgia, serif; }
.body { font-size: 18px; }
.small { font-size: 15px; }
.note { font-size: 14px; fill: #7a7064; }
.end { text-anchor: end; }
.middle { text-anchor: middle; }
.row { font: 19px Menlo, Consolas, monospace; fill: #7a7064; white-space: pre; }
.current { fill: #0b6b70; font-weight: bold; text-decoration: underline; }
.failed { fill: #c0281c; font-weight: bold; text-decoration: underline; }
.heading.failed { text-decoration: none; }
.light { fill: #fdeab6; }
.needle0 { color: #b9873f; }
.needle1 { color: #6f8296; }
.needle2 { color: #7d9a45; }
.needle3 { color: #b0607c; }
.needle4 { color: #6b5040; }
.needle5 { color: #4f68b8; }
.letter { font-size: 17px; font-weight: bold; fill: currentColor; }
.strokes { stroke: #2f9e9b; stroke-width: 18; }
.track { fill: #e2d7c4; }
.progress { fill: #2f9e9b; }
.new-mark { fill: #e9a820; }
#seek { fill: transparent; cursor: pointer; }
#hint { display: none; }
.round { color: #45b0aa; }
.flat { color: #f0bf4c; }
.short { color: #f08468; }
.decrease { color: #3f5fae; }
.picked { color: #b06fd0; }
.fresh { color: #dc2f5e; }
.wrap { color: #3d7a1f; }
.wool { fill: currentColor; stroke: #3b3530; stroke-opacity: .55; stroke-width: 1.3; }
.yarn { fill: none; stroke: currentColor; stroke-width: 8; stroke-linecap: round; stroke-linejoin: round; }
.outline { stroke: #3b3530; stroke-opacity: .6; stroke-width: 10.5; }
.working { stroke-width: 6; }
.far { fill: currentColor; stroke: #2a2420; stroke-opacity: .5; stroke-width: .07; }
.bridge { fill: currentColor; }
.light0 { fill: color-mix(in srgb, currentColor 68%, black); }
.light1 { fill: color-mix(in srgb, currentColor 84%, black); }
.light2 { fill: color-mix(in srgb, currentColor 93%, black); }
.light4 { fill: color-mix(in srgb, currentColor 88%, white); }
.rod { stroke: currentColor; stroke-width: .6; stroke-linecap: round; }
.pointer { fill: none; stroke: #dc2f5e; stroke-width: 2.5; }
