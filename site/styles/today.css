.crossing { display: grid; gap: 1.25rem 1.5rem; grid-template-columns: minmax(0, 1fr); align-items: start; }
@media (width >= 62rem) { .crossing { grid-template-columns: minmax(0, 1fr) 24rem; } }

.today { display: grid; gap: 0.7rem; grid-template-columns: minmax(0, 1fr); }
.today h2 { font-size: 1.3rem; }

/* On a short, wide screen the caption goes beside the picture, to leave room for the choices. */
@media (width >= 62rem) and (height < 64rem) {
  .today .panel { display: grid; grid-template-columns: 1fr minmax(0, clamp(26rem, 62vh, 36rem)); }
  .today .caption { align-content: center; border-right: var(--outline); border-bottom: 0; font-size: 1.3rem; }
}

/* In one column, "Up ahead" comes after the panel, to be in view with the choices and the day bar. */
@media (width < 62rem) {
  .today > :is(.route, .panel, .aftermath) { order: -1; }
}

/* Each of these ends a screen, with its words and then a button. */
.fine-print, .aftermath {
  display: flex;
  flex-wrap: wrap;
  gap: 0.75rem 1.5rem;
  align-items: center;
  margin-top: 0.3rem;

  > :first-child { flex: 1 1 18rem; }
}

.aftermath {
  h2 { color: var(--alarm); font-size: 2rem; font-style: italic; }
  p { font: 1.15rem/1.35 var(--font-story); }
}
