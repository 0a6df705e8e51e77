.up-ahead {
  display: grid;
  gap: 0.2rem;

  h2 { color: var(--faded-ink); font-size: 0.95rem; line-height: 1; }
  h3 { font-size: clamp(0.85rem, 3vw, 1rem); line-height: 1.1; }
  ol { display: grid; gap: min(1vw, 0.7rem); grid-template-columns: repeat(3, minmax(0, 1fr)); margin: 0; padding: 0; }

  ol > li {
    display: block;
    margin: 0;
    padding: 0.35rem min(0.8vw, 0.6rem);
    border: 1px solid var(--ink);
    border-radius: var(--radius);
    background: var(--sheet);
  }

  .with-us .things li { background: var(--with-us); }
  .could-remember .things li { background: var(--pale-violet); }
  .nothing { margin-top: 0.2rem; color: var(--alarm); font-size: 0.85rem; font-weight: 700; line-height: 1.2; }
  .sea { background: #cdeef5; }
  .sea svg { width: 2rem; height: 2rem; }

  /* This is room for the usual outlook, so the panel below doesn't jump from one move to the next. */
  @media (width >= 62rem) { ol { min-height: 9.5rem; } }

  @media (width < 20rem) {
    ol { grid-template-columns: minmax(0, 1fr); }
    ol > li { padding-inline: 0.25rem; }
  }
}

/* What's with us doesn't change during a slide, so its rows may grow to fit a mark. */
.with-us .things { grid-auto-rows: minmax(1.7rem, auto); }
