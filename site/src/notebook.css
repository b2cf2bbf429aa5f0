aside { grid-area: notebook; display: flex; flex-direction: column; gap: 1rem; padding: 1.1rem 1.2rem; overflow-y: auto; border-left: 1px solid var(--border); }
h1, h2, h3, p { margin: 0; }
header, section { display: grid; gap: 0.4rem; }
h1, h3 { font: 600 0.72rem var(--font-sans); letter-spacing: 0.12em; text-transform: uppercase; color: var(--muted-foreground); }
h1 { color: var(--primary-text); }
h2 { font: 2rem/1.1 var(--font-heading); }
.pair { display: grid; grid-template-columns: 1fr 1fr; gap: 0.4rem; }
section button, .decoy { display: flex; align-items: center; gap: 0.6rem; height: auto; min-height: 2.6rem; padding: 0.35rem 0.7rem; }
section button[aria-pressed="true"] { background: #f08a3c26; box-shadow: inset 0 0 0 1.5px var(--primary); }
.entry { flex: 1; display: grid; text-align: start; line-height: 1.25; }
small { font-weight: 400; color: var(--muted-foreground); }
.choice { display: grid; grid-template-columns: 2.8rem 1fr auto; align-items: center; gap: 0.3rem; }
.choice > span { display: flex; align-items: center; gap: 0.25rem; }
.choice .segmented { display: flex; }
.choice button { flex: 1 1 auto; justify-content: center; min-width: 0; min-height: 2rem; padding: 0 0.3rem; }
