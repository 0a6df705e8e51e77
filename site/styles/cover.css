.cover {
  display: grid;
  gap: clamp(1.25rem, 6vh, 3.5rem) 2.5rem;
  grid-template-columns: minmax(0, 1fr);
  align-items: center;
  margin-top: clamp(1rem, 4vw, 7vh);

  .panel { box-shadow: 6px 6px 0 var(--ink); }
  .rules { grid-column: 1 / -1; }
  @media (width >= 62rem) { grid-template-columns: minmax(0, 1fr) 21rem; }
}

.pitch {
  display: grid;
  gap: 0.9rem;
  justify-items: start;

  h2 { font-size: 2.45rem; line-height: 1; }
  em { display: block; color: var(--violet); }
  p { font: 1.2rem/1.35 var(--font-story); }
  button.primary { margin-top: 0.4rem; font-size: 1.35rem; }
  @media (width < 20rem) { h2 { letter-spacing: -0.035em; } }
}
