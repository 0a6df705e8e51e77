.day-bar {
  position: relative;
  container-type: inline-size;
  height: 3.2rem;
  margin: 0 2px 1.4rem;
  outline: 2px solid var(--ink);
  border-radius: 3px;
  background: var(--sheet);
  user-select: none;

  > div { position: absolute; inset-block: 0; }
  .gap { background: #c5e6ae; }
  .walk { background: radial-gradient(var(--ink) 1.6px, transparent 2.2px) center / 7px 7px repeat-x; }

  .visit {
    display: flex;
    align-items: center;
    justify-content: center;
    inset-block: 4px;
    border: 2px solid var(--ink);
    border-radius: 6px;
    background: #cdbff0;
  }

  .visit.draft { background: var(--caption); }
  svg { max-width: 100%; }
  .prop { width: min(100%, 2.2rem); }
  .lunch { width: min(100%, 1.5rem); height: auto; }

  .tick { position: absolute; top: calc(100% + 4px); font-size: 0.75rem; translate: -50% 0; }
  .tick:first-of-type { translate: 0; }
  .tick:last-of-type { translate: -100% 0; }
  @container (width < 17rem) { .tick:nth-of-type(even) { display: none; } }
}
