.comic {
  display: grid;
  gap: 1rem;
  grid-template-columns: minmax(0, 1fr);
  padding: clamp(0.6rem, 2vw, 1.5rem);
  border: var(--outline);
  background: #fff;
  box-shadow: 6px 6px 0 var(--ink);

  h2 { color: var(--alarm); font-size: clamp(2rem, 6vw, 3.4rem); font-style: italic; line-height: 1; }
  &#day-before h2 { color: var(--violet); }
}

.strip {
  display: flex;
  flex-wrap: wrap;
  gap: 0.8rem;

  /* Panels grow to fill the last row, which gives the comic a larger finish. */
  .panel { flex: 1 1 20rem; }
  .caption, .ending { font-size: 0.98rem; }
  .caption { min-height: 3.95em; align-content: center; }
  small { display: block; color: var(--violet); font: 700 0.75rem/1.4 var(--font-sans); }
}

@media print {
  .comic { border: 0; box-shadow: none; }
  #day-before { break-before: page; }
}
