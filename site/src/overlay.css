svg { position: absolute; inset: 0; width: 100%; height: 100%; pointer-events: none; user-select: none; }

/* style.css makes the writing larger on a narrow picture. */
text { font-size: 2px; font-weight: 600; font-variant-numeric: tabular-nums; text-anchor: middle; fill: white; stroke: #15110e; stroke-width: 0.5px; stroke-linejoin: round; paint-order: stroke; }
.beside { fill: inherit; text-anchor: start; dominant-baseline: central; }
.depth { dominant-baseline: central; }
line { stroke: white; stroke-width: 0.2; stroke-linecap: round; }
.left { text-anchor: end; }
.wrong { stroke: #ff5a4d; stroke-width: 2.6; stroke-linecap: round; }
circle { fill: none; stroke: #fff9; stroke-width: 0.18; }
.pin circle { stroke: #15110e; stroke-width: 0.3; }
.pin .edge { stroke-width: 0.7; }
.pin .point { fill: inherit; }
.pin text { font-size: 3.2px; fill: inherit; dominant-baseline: central; }
.aim { fill: #0005; stroke: white; }
