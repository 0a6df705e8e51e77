.up-ahead {
  display: grid;
  gap: 0.2rem;

  h2 { color: var(--faded-ink); font-size: 0.95rem; line-height: 1; }
  h3 { font-size: clamp(0.85rem, 3vw, 1rem); line-height: 1.1; }
  ol { display: grid; gap: min(1vw, 0.7rem); grid-template-columns: repeat(3, minmax(0, 1fr)); margin: 0; padding: 0; }

  ol > li {
    display: block;
    margin: 0;
    padding: 0.35rem min(0.8vw, 0.6rem);
    border: 1px solid var(--ink);
    border-radius: var(--radius);
    background: var(--sheet);
  }

  .with-us .things li { background: #dff2d0; }
  .could-remember .things li { background: var(--pale-violet); }
  .nothing { margin-top: 0.2rem; color: var(--alarm); font-size: 0.85rem; font-weight: 700; line-height: 1.2; }
  .sea { background: #cdeef5; }
  .sea svg { width: 2rem; height: 2rem; }
}

/* This is room for the usual outlook, so the panel below doesn't jump from one move to the next. */
@media (width >= 62rem) { .up-ahead ol { min-height: 9.5rem; } }

/* On a narrow screen it comes after the panel, to be in view with the choices and the day bar. */
@media (width < 62rem) {
  .today > :is(.route, .panel, .aftermath) { order: -1; }
}

.today h4 { margin: 0.2rem 0 0.1rem; color: var(--faded-ink); font: 700 0.8rem/1.15 var(--font-heading); }

/* Its cells are all one size, so a shorter list is never taller. */
.things {
  display: grid;
  gap: 2px;
  grid-template-columns: repeat(auto-fill, minmax(min(var(--thing-width, 6.5rem), 100%), 1fr));
  grid-auto-rows: 1.7rem;
  margin: 0;
  padding: 0;
  font: 0.85rem/0.95 var(--font-heading);

  li { display: flex; gap: 0.2rem; align-items: center; margin: 0; padding-inline: 2px; border-radius: 4px; }
  .prop { width: 1.45rem; height: 1.45rem; }
  small { display: block; color: var(--alarm); font-size: 0.75rem; font-weight: 700; line-height: 1; }
}

/* What's with us doesn't change during a slide, so its rows may grow to fit a mark. */
.with-us .things { grid-auto-rows: minmax(1.7rem, auto); }

.steady {
  display: grid;
  grid-template-columns: minmax(0, 1fr);

  > div { grid-area: 1 / 1; }
  .unseen { visibility: hidden; }
}
