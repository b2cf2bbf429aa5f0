.camera { grid-area: camera; display: grid; gap: 0.5rem; padding: 0.7rem 1rem; border-top: 1px solid var(--border); font-variant-numeric: tabular-nums; }
.legend { display: flex; flex: 1 1 14rem; align-items: center; gap: 0.6rem; white-space: nowrap; }
.legend svg { flex: 1; width: 0; height: 0.8rem; border-radius: 0.4rem; }
