<path id="small-needle" d="M36 0l9-2.5h157l9 2.5l-9 2.5h-157z" fill="currentColor"/>
<g id="right-needle">
  <path d="M-34 0q16-7 44-7h700v14h-700q-28 0-44-7z" fill="currentColor"/>
  <path d="M-10-2.5h720" stroke="#fff" stroke-opacity=".35" stroke-width="2.5"/>
</g>
<use id="left-needle" href="#right-needle" transform="scale(-1 1)"/>
<g id="loop" class="yarn">
  <path class="outline" d="M-7 38Q-15 14-10-6Q-3-21 7-11M11 12Q12 24 7 38"/>
  <path d="M-7 38Q-15 14-10-6Q-3-21 7-11M11 12Q12 24 7 38"/>
</g>
<g id="near-leg" class="yarn" style="stroke-linecap: butt">
  <path class="outline" d="M-7 38Q-15 14-10-6"/><path d="M-7 38Q-15 14-10-6"/>
</g>
<g id="far-leg" class="yarn">
  <path class="outline" d="M11 12Q12 24 7 38"/><path d="M11 12Q12 24 7 38"/>
</g>
<g id="chain" class="yarn">
  <path class="outline" d="M26 22Q-22 6-22 22Q-22 38 26 22"/>
  <path d="M26 22Q-22 6-22 22Q-22 38 26 22"/>
</g>
<g id="knot" class="yarn">
  <path class="outline" d="M-23 44Q-6 46 7 32Q0 26-7 32Q6 46 23 44"/>
  <path d="M-23 44Q-6 46 7 32Q0 26-7 32Q6 46 23 44"/>
</g>
<path id="knit" class="wool" d="M-1 68C-20 60-26 36-19 24C-5 30 2 50-1 68zM1 68C20 60 26 36 19 24C5 30-2 50 1 68z"/>
<path id="purl" class="wool" d="M9 48q14 9 28 0q4 8-2 12q-12 6-24 0q-6-4-2-12zM-19 46q-6-10 2-15q17-9 34 0q8 5 2 15q-19-9-38 0z"/>
<path id="sideways" class="wool" d="M27 44C14 28-14 25-25 29C-16 41 8 46 27 44zM27 44C14 60-14 63-25 59C-16 47 8 42 27 44z"/>
<path id="float" class="wool" d="M-27 36q27 6 54 0q5 6 0 12q-27 6-54 0q-5-6 0-12z"/>
<g id="collar" class="yarn" style="stroke-width: 5">
  <path class="outline" style="stroke-width: 7.5" d="M-16-3Q-19 2 0 3Q19 2 16-3"/>
  <path d="M-16-3Q-19 2 0 3Q19 2 16-3"/>
</g>
<path id="bar" class="wool" d="M-19-3h38q4 3 0 6h-38q-4-3 0-6z"/>
<path id="tick" d="M-.1-15h.8v4.5h-.8z" fill="currentColor"/>
<linearGradient id="fade" x2="0" y2="1">
  <stop stop-color="#fffcf6" stop-opacity="0"/><stop offset=".85" stop-color="#fffcf6"/>
</linearGradient>
<g id="gap">
  <path d="M0-22V150" stroke="#c0281c" stroke-width="2" stroke-dasharray="4 5"/>
  <text y="-30" font-size="15" text-anchor="middle" style="fill: #c0281c">gap</text>
</g>
