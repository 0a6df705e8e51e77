.route {
  display: flex;
  flex-wrap: wrap;
  gap: 0 1rem;
  align-items: center;
  justify-content: space-between;

  .patience { display: flex; gap: 0.4rem; align-items: center; font-weight: 700; }
}

.milestones {
  display: flex;
  flex: 1;
  align-items: center;
  justify-content: space-between;
  background: linear-gradient(var(--ink) 0 0) center / 100% 2px no-repeat;

  i { width: 11px; height: 11px; border: 2px solid; border-radius: 50%; background: var(--sheet); }
  .passed { background: var(--ink); }
  svg { width: 1.7rem; height: 1.7rem; padding-inline: 2px; background: var(--paper); }
  @media (width < 36rem) { order: 1; flex-basis: 100%; }
}

.star-row {
  display: inline-flex;

  span { display: flex; opacity: 0.35; }
  svg { width: 1.3em; height: 1.3em; }
  .lit { opacity: 1; }
  .lit svg { fill: #ffc72e; }
}
