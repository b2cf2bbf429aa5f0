/* The camera on the floor begins just over 30 cells right of the middle, and the hint ends before it. */
.hint { --cell: min(100cqw / 108, 100cqh / 84); position: absolute; inset: auto calc(50cqw - 30 * var(--cell)) 0.6rem 0.3rem; width: fit-content; margin: 0 auto; padding: 0.25rem 0.9rem; border-radius: 1rem; line-height: 1.3; background: #14110fe0; pointer-events: none; user-select: none; }

@container (width < 40rem) or (height < 24rem) {
  .hint { bottom: 0.2rem; padding: 0.1rem 0.6rem; font-size: 0.75rem; }
}
