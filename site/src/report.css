section { display: grid; gap: 0.5rem; }
.line { display: flex; align-items: center; gap: 0.6rem; margin: 0; }
.line span { flex: 1; }
.verdict span { font: 1.25rem/1.3 var(--font-heading); }
dl { display: flex; flex-wrap: wrap; gap: 0.4rem 1.6rem; margin: 0.4rem 0; padding-top: 0.8rem; border-top: 1px solid var(--border); }
dl div { display: block; }
dt { color: var(--muted-foreground); }
dd { margin: 0; font: 1.7rem var(--font-heading); }
button { min-height: 2.6rem; }
small { display: block; color: var(--muted-foreground); }
