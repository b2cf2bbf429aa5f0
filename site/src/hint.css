.hint { position: absolute; inset: auto 0 0.6rem; width: fit-content; margin: 0 auto; padding: 0.25rem 0.9rem; border-radius: 1rem; background: #14110fe0; pointer-events: none; user-select: none; }

@media (width < 40rem) {
  .hint { bottom: 0.2rem; margin-left: 0.3rem; padding: 0.1rem 0.6rem; font-size: 0.75rem; }
}
