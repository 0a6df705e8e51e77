.choices { display: grid; gap: 0.7rem; grid-template-columns: minmax(0, 1fr); }

/* The gauges are repeated by the choices unless yesterday is in view beside them. */
@media (width >= 62rem) { .reminder { display: none; } }

.offers { display: grid; gap: 0.7rem; grid-template-columns: repeat(auto-fit, minmax(min(11.5rem, 100%), 1fr)); }

.offer, .at-hand {
  display: flex;
  gap: 0.35rem 0.6rem;
  padding: 0.6rem 0.7rem;
  border: 2px solid var(--ink);
  border-radius: var(--radius);
  background: var(--sheet);
  box-shadow: 0 4px 0 var(--ink);
  line-height: 1.3;
  text-align: start;
  transition: translate 0.12s, box-shadow 0.12s, background 0.12s;

  &:hover { box-shadow: 0 6px 0 var(--ink); translate: 0 -2px; }
  strong { font: 700 1.15rem/1.1 var(--font-heading); }
}

.at-hand { flex-wrap: wrap; align-items: center; padding-block: 0.3rem; background: var(--with-us); }

.offer {
  flex-direction: column;
  align-items: stretch;
  justify-content: start;

  &:hover { background: var(--pale-violet); }
  .offer-title { display: flex; gap: 0.5rem; align-items: center; }
  .prop { width: 3rem; height: 3rem; }
  .terms { display: grid; gap: 0.3rem; font-size: 0.85rem; }
  .where { color: var(--faded-ink); }
  .prices { display: flex; flex-wrap: wrap; gap: 0.1rem 0.5rem; font: 700 0.95rem var(--font-heading); }
  .prices span { display: flex; gap: 0.2rem; align-items: center; }
  .catch { padding-top: 0.3rem; border-top: 1px dashed var(--faded-ink); }
}

.later-uses { display: block; }
.later-uses b { color: #2c6626; }
.catch b { color: var(--alarm); }

.ruled-out {
  margin: 0;
  padding: 0;
  color: var(--faded-ink);
  font-size: 0.85rem;
  list-style: none;

  s { margin-right: 0.3em; font-weight: 700; }
}
