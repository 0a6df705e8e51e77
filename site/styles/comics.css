.finale, .comic { display: grid; gap: 1rem; grid-template-columns: minmax(0, 1fr); }
.finale { gap: 2rem; }

.verdict {
  display: grid;
  gap: 0.5rem;
  justify-items: center;
  margin-top: 1rem;
  text-align: center;

  .star-row { font-size: 2rem; }
  h2 { font-size: clamp(1.8rem, 5vw, 3rem); line-height: 1; }
  p { font: 1.15rem var(--font-story); }
}

.comic {
  padding: clamp(0.6rem, 2vw, 1.5rem);
  border: var(--outline);
  background: #fff;
  box-shadow: 6px 6px 0 var(--ink);

  h2 { color: var(--alarm); font-size: clamp(2rem, 6vw, 3.4rem); font-style: italic; line-height: 1; }
  &#day-before h2 { color: var(--violet); }
}

.strip {
  display: flex;
  flex-wrap: wrap;
  gap: 0.8rem;

  /* Panels grow to fill the last row, which gives the comic a larger finish. */
  .panel { flex: 1 1 20rem; }
  .caption, .ending { font-size: 0.98rem; }
  .caption { min-height: 3.95em; align-content: center; }
  small { display: block; color: var(--violet); font: 700 0.75rem/1.4 var(--font-sans); }
}

.next-steps { display: flex; flex-wrap: wrap; gap: 0.7rem; justify-content: center; margin-top: 0.5rem; }

@media print {
  body { background: none; }
  .masthead button, .verdict { display: none; }
  .finale { display: block; zoom: 0.6; print-color-adjust: exact; }
  .comic { border: 0; box-shadow: none; }
  #day-before { break-before: page; }
}
