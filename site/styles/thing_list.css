.today h4 { margin: 0.2rem 0 0.1rem; color: var(--faded-ink); font: 700 0.8rem/1.15 var(--font-heading); }

/* Its cells are all one size, so a shorter list is never taller. */
.things {
  --thing-width: 6.5rem;
  display: grid;
  gap: 2px;
  grid-template-columns: repeat(auto-fill, minmax(min(var(--thing-width), 100%), 1fr));
  grid-auto-rows: 1.7rem;
  margin: 0;
  padding: 0;
  font: 0.85rem/0.95 var(--font-heading);

  li { display: flex; gap: 0.2rem; align-items: center; margin: 0; padding-inline: 2px; border-radius: 4px; }
  .prop { width: 1.45rem; height: 1.45rem; }
  small { display: block; color: var(--alarm); font-size: 0.75rem; font-weight: 700; line-height: 1; }
  @media (width < 20rem) { --thing-width: 5.3rem; }
}

.steady {
  display: grid;
  grid-template-columns: minmax(0, 1fr);

  > div { grid-area: 1 / 1; }
  .unseen { visibility: hidden; }
}
