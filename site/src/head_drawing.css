.head { display: block; width: 100%; }
.plate { fill: #f1f3f6; stroke: #c6ccd6; }
line { stroke-linecap: round; }
text { font: 600 8.5px var(--mono); fill: #525a68; }
.ring { fill: none; stroke: #3b5bdb; stroke-width: 2.5; transition: cx 0.15s, cy 0.15s; }
