.finale { display: grid; gap: 2rem; grid-template-columns: minmax(0, 1fr); }

.verdict {
  display: grid;
  gap: 0.5rem;
  justify-items: center;
  margin-top: 1rem;
  text-align: center;

  .star-row { font-size: 2rem; }
  h2 { font-size: clamp(1.8rem, 5vw, 3rem); line-height: 1; }
  p { font: 1.15rem var(--font-story); }
}

.next-steps { display: flex; flex-wrap: wrap; gap: 0.7rem; justify-content: center; margin-top: 0.5rem; }

@media print {
  .verdict { display: none; }
  .finale { display: block; zoom: 0.6; print-color-adjust: exact; }
}
