figure { display: grid; gap: 0.3rem; margin: 0; font-variant-numeric: tabular-nums; }
svg { width: 100%; max-width: 24rem; }
text { font-size: 11px; text-anchor: middle; dominant-baseline: central; fill: var(--muted-foreground); }
.degrees { text-anchor: end; }
line { stroke: #ffffff1f; }
.zero { stroke: #fff8; }
polyline, circle { fill: none; stroke-width: 2; stroke-linejoin: round; }

/* Two things at one depth give nearly the same curve, and the first shows through the dashes. */
.pin-b polyline { stroke-dasharray: 7 3; }
.pin-c polyline { stroke-dasharray: 3 3; }

.gap { display: flex; align-items: center; gap: 0.5rem; margin: 0; }
b { flex: none; width: 1.3rem; border-radius: 50%; line-height: 1.3rem; text-align: center; color: #15110e; }
figcaption { font-size: 0.8rem; color: var(--muted-foreground); }
