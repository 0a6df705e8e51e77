.planner {
  display: grid;
  gap: 0.7rem;
  grid-template-columns: minmax(0, 1fr);

  header, footer { display: flex; flex-wrap: wrap; gap: 0.5rem 0.75rem; align-items: center; }
  header p { flex: 1 1 10rem; color: var(--faded-ink); }
  footer p { flex: 1 1 16rem; }
  .day-bar { cursor: ew-resize; touch-action: pan-y; }
}

.stepper {
  display: flex;
  gap: 0.4rem;
  align-items: stretch;

  select { width: auto; height: auto; border: 2px solid var(--ink); font-weight: 700; }

  @media (width < 20rem) {
    button { padding-inline: 0.3em; }
    select { font-family: var(--font-heading); }
  }
}

.shut-out {
  display: grid;
  gap: 2px 0.75rem;

  h3 { font-size: 1rem; line-height: 1.7rem; white-space: nowrap; }
  .whenever li { background: #f6d3c8; }
  .at-this-time li { background: var(--caption); }

  @media (width >= 36rem) {
    grid-template-columns: auto minmax(0, 1fr);

    > div { display: grid; grid-column: 2; grid-template-columns: 6.5rem minmax(0, 1fr); }
    > div h4 { margin: 0.4rem 0 0; }
  }
}
