.head { display: block; width: 100%; }
.plate { fill: #f1f3f6; stroke: #c6ccd6; }
line { stroke-linecap: round; }
text { font: 600 8.5px var(--mono); fill: #525a68; }
