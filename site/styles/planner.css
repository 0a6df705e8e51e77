.planner {
  display: grid;
  gap: 0.7rem;
  grid-template-columns: minmax(0, 1fr);

  header, footer { display: flex; flex-wrap: wrap; gap: 0.5rem 0.75rem; align-items: center; }
  header p { flex: 1 1 10rem; color: var(--faded-ink); }
  footer p { flex: 1 1 16rem; }
  .day-bar { cursor: ew-resize; touch-action: pan-y; }
}

.stepper {
  display: flex;
  gap: 0.4rem;
  align-items: stretch;

  select { width: auto; height: auto; border: 2px solid var(--ink); font-weight: 700; }
}

.shut-out {
  display: grid;
  gap: 2px 0.75rem;

  h3 { font-size: 1rem; line-height: 1.7rem; white-space: nowrap; }
  .whenever li { background: #f6d3c8; }
  .at-this-time li { background: var(--caption); }

  @media (width >= 36rem) {
    grid-template-columns: auto minmax(0, 1fr);

    > div { display: grid; grid-column: 2; grid-template-columns: 6.5rem minmax(0, 1fr); }
    > div h4 { margin: 0.4rem 0 0; }
  }
}

.day-bar {
  position: relative;
  container-type: inline-size;
  height: 3.2rem;
  margin: 0 2px 1.4rem;
  outline: 2px solid var(--ink);
  border-radius: 3px;
  background: var(--sheet);
  user-select: none;

  > div { position: absolute; inset-block: 0; }
  .gap { background: #c5e6ae; }
  .walk { background: radial-gradient(var(--ink) 1.6px, transparent 2.2px) center / 7px 7px repeat-x; }

  .visit {
    display: flex;
    align-items: center;
    justify-content: center;
    inset-block: 4px;
    border: 2px solid var(--ink);
    border-radius: 6px;
    background: #cdbff0;
  }

  .visit.draft { background: var(--caption); }
  svg { max-width: 100%; }
  .prop { width: min(100%, 2.2rem); }
  .lunch { width: min(100%, 1.5rem); height: auto; }

  .tick { position: absolute; top: calc(100% + 4px); font-size: 0.75rem; translate: -50% 0; }
  .tick:first-of-type { translate: 0; }
  .tick:last-of-type { translate: -100% 0; }
  @container (width < 17rem) { .tick:nth-of-type(even) { display: none; } }
}
