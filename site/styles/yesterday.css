.yesterday {
  display: grid;
  gap: 0.6rem;
  padding: 0.7rem 0.8rem 0.9rem;
  border: var(--outline);
  border-radius: 22px;
  background: var(--pale-violet);

  h2 { color: var(--violet); font-size: 1.3rem; }
  h3 { margin-bottom: 0.2rem; color: var(--violet); font-size: 0.95rem; }
  small, .blank { color: var(--faded-ink); }
  .blank { font: italic 1rem var(--font-story); }
}

.gauges {
  display: grid;
  gap: 0.7rem;
  grid-template-columns: 1.2fr 1fr 1fr;
  margin: 0;

  dt { color: var(--faded-ink); font-size: 0.8rem; }
  dd { margin: 0; font: 700 1.3rem/1.2 var(--font-heading); }
  .tank { display: block; overflow: hidden; border: 2px solid; border-radius: 6px; background: var(--sheet); }
  .tank span { display: block; height: 7px; background: #8f74dc; transition: width 0.3s; }
  @media (width < 20rem) { grid-template-columns: minmax(0, 1fr); }
}

.town-map {
  max-width: 32rem;
  border: 2px solid var(--ink);
  border-radius: 8px;
  background: #d5c9f2;

  .streets { stroke: #fbf8ff; stroke-width: 11; }
  .footsteps { stroke: var(--alarm); stroke-width: 3.5; }
  .hours { font-weight: 400; }
}

.diary {
  margin: 0;
  padding: 0;
  font-size: 0.85rem;
  line-height: 1.3;
  counter-reset: stop;

  li { display: grid; grid-template-columns: 1.2rem 5.7rem 1fr; margin: 0; padding: 0.15rem 0.25rem; }
  li::before { content: counter(stop); counter-increment: stop; color: var(--violet); font-weight: 700; }
  .draft { border-radius: 4px; background: var(--caption); }
  em { display: block; color: var(--alarm); }
  @media (width < 20rem) { span { grid-column: 2 / -1; } }
}

.tags {
  display: flex;
  flex-wrap: wrap;
  gap: 0.25rem;
  margin: 0;
  padding: 0;
  font-size: 0.8rem;

  li {
    display: flex;
    gap: 0.2rem;
    align-items: center;
    margin: 0;
    padding: 0.05rem 0.4rem;
    border: 1px solid;
    border-radius: 5px;
    background: var(--sheet);
  }

  .prop { width: 1.6rem; height: 1.6rem; }
  .used { border-style: dashed; background: none; color: var(--faded-ink); }
  .used .prop { opacity: 0.5; }
  &.lacks { color: var(--alarm); }
}
