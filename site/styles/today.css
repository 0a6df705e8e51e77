.crossing { display: grid; gap: 1.25rem 1.5rem; grid-template-columns: minmax(0, 1fr); align-items: start; }
@media (width >= 62rem) { .crossing { grid-template-columns: minmax(0, 1fr) 24rem; } }

.today, .choices { display: grid; gap: 0.7rem; grid-template-columns: minmax(0, 1fr); }
.today h2 { font-size: 1.3rem; }

/* On a short, wide screen the caption goes beside the picture, to leave room for the choices. */
@media (width >= 62rem) and (height < 64rem) {
  .today .panel { display: grid; grid-template-columns: 1fr minmax(0, clamp(26rem, 62vh, 36rem)); }
  .today .caption { align-content: center; border-right: var(--outline); border-bottom: 0; font-size: 1.3rem; }
}

.route {
  display: flex;
  flex-wrap: wrap;
  gap: 0 1rem;
  align-items: center;
  justify-content: space-between;

  .patience { display: flex; gap: 0.4rem; align-items: center; font-weight: 700; }
}

.milestones {
  display: flex;
  flex: 1;
  align-items: center;
  justify-content: space-between;
  background: linear-gradient(var(--ink) 0 0) center / 100% 2px no-repeat;

  i { width: 11px; height: 11px; border: 2px solid; border-radius: 50%; background: var(--sheet); }
  .passed { background: var(--ink); }
  svg { width: 1.7rem; height: 1.7rem; padding-inline: 2px; background: var(--paper); }
  @media (width < 36rem) { order: 1; flex-basis: 100%; }
}

.star-row {
  display: inline-flex;

  span { display: flex; opacity: 0.35; }
  svg { width: 1.3em; height: 1.3em; }
  .lit { opacity: 1; }
  .lit svg { fill: #ffc72e; }
}

/* The gauges are repeated by the choices unless yesterday is in view beside them. */
@media (width >= 62rem) { .reminder { display: none; } }

.offers { display: grid; gap: 0.7rem; grid-template-columns: repeat(auto-fit, minmax(min(11.5rem, 100%), 1fr)); }

.offer, .at-hand {
  display: flex;
  gap: 0.35rem 0.6rem;
  padding: 0.6rem 0.7rem;
  border: 2px solid var(--ink);
  border-radius: var(--radius);
  background: var(--sheet);
  box-shadow: 0 4px 0 var(--ink);
  line-height: 1.3;
  text-align: start;
  transition: translate 0.12s, box-shadow 0.12s, background 0.12s;

  &:hover { box-shadow: 0 6px 0 var(--ink); translate: 0 -2px; }
  strong { font: 700 1.15rem/1.1 var(--font-heading); }
}

.at-hand { flex-wrap: wrap; align-items: center; padding-block: 0.3rem; background: #dff2d0; }

.offer {
  flex-direction: column;
  align-items: stretch;
  justify-content: start;

  &:hover { background: var(--pale-violet); }
  .offer-title { display: flex; gap: 0.5rem; align-items: center; }
  .prop { width: 3rem; height: 3rem; }
  .terms { display: grid; gap: 0.3rem; font-size: 0.85rem; }
  .where { color: var(--faded-ink); }
  .prices { display: flex; flex-wrap: wrap; gap: 0.1rem 0.5rem; font: 700 0.95rem var(--font-heading); }
  .prices span { display: flex; gap: 0.2rem; align-items: center; }
  .catch { padding-top: 0.3rem; border-top: 1px dashed var(--faded-ink); }
}

.later-uses { display: block; }
.later-uses b { color: #2c6626; }
.catch b { color: var(--alarm); }

.fine-print, .aftermath {
  display: flex;
  flex-wrap: wrap;
  gap: 0.75rem 1.5rem;
  align-items: center;
  margin-top: 0.3rem;

  > :first-child { flex: 1 1 18rem; }
}

.ruled-out {
  margin: 0;
  padding: 0;
  color: var(--faded-ink);
  font-size: 0.85rem;
  list-style: none;

  s { margin-right: 0.3em; font-weight: 700; }
}

.aftermath {
  h2 { color: var(--alarm); font-size: 2rem; font-style: italic; }
  p { font: 1.15rem/1.35 var(--font-story); }
}
