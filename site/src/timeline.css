.timeline { display: flex; align-items: center; gap: 0.6rem; }
.clock { width: 5.6rem; }
.reel { position: relative; flex: 1; height: 3rem; border-radius: var(--radius); background: #ffffff0a; }
svg, input { position: absolute; inset: 0; width: 100%; height: 100%; margin: 0; padding: 0; }
polygon { fill: #8b6fd044; }
polyline { fill: none; stroke: #fdb53a; stroke-width: 2; vector-effect: non-scaling-stroke; }
small { position: absolute; top: 0.1rem; right: 0.8rem; font-size: 0.7rem; color: #b5a3e3; }
small span { color: #fdb53a; }
input { appearance: none; background: none; cursor: ew-resize; }
input::-webkit-slider-runnable-track { height: 100%; background: none; }
input::-webkit-slider-thumb { appearance: none; width: 6px; height: 3rem; margin: 0; border: 0; border-radius: 3px; background: white; }
input::-moz-range-thumb { width: 6px; height: 3rem; border: 0; border-radius: 3px; background: white; }
input:disabled { opacity: 0; cursor: default; }
