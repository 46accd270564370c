text { font-family: "Helvetica Neue", Arial, sans-serif; fill: #3b3530; }
.page { fill: #f3ece0; }
.panel { fill: #fffcf6; stroke: #e2d7c4; }
.title { font: bold 30px Georgia, serif; }
.heading { font: bold 22px Georgia, serif; }
.body { font-size: 18px; }
.small { font-size: 15px; }
.note { font-size: 14px; fill: #7a7064; }
.end { text-anchor: end; }
.middle { text-anchor: middle; }
.row { font: 19px Menlo, Consolas, monospace; fill: #7a7064; white-space: pre; }
.current { fill: #0b6b70; font-weight: bold; text-decoration: underline; }
.failed { fill: #c0281c; font-weight: bold; text-decoration: underline; }
.heading.failed { text-decoration: none; }
.light { fill: #fdeab6; }
