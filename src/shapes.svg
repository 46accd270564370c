<path id="small-needle" d="M36 0l9-2.5h157l9 2.5l-9 2.5h-157z" fill="currentColor"/>
