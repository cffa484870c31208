.shade { fill: #000; opacity: 0.2 }
.wall { fill: #6b5236 }
.dark { fill: #3b2b1b }
.pale { fill: #b0946a }
.seam { fill: none; stroke: #57412a; stroke-width: 3 }
.trim { fill: none; stroke: #c9b085; stroke-width: 8; stroke-linejoin: round }
.roof { fill: none; stroke: #2e2117; stroke-width: 20; stroke-linejoin: round }
.wheel { fill: #1c130b; stroke: #8d7453; stroke-width: 4 }
text { fill: #2e2117; font-family: var(--font-heading); font-weight: 700; text-anchor: middle }
