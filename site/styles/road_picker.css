.roads {
  display: grid;
  gap: 0.4rem;
  grid-template-columns: repeat(auto-fill, minmax(2.6rem, 1fr));

  button {
    display: grid;
    gap: 0;
    justify-items: center;
    padding: 0.25rem 0;
    border: 2px solid var(--ink);
    border-radius: var(--radius);
    font: 700 1.15rem var(--font-heading);
  }

  button:hover, [aria-current] { background: var(--caption); }
  .star-row { font-size: 0.6rem; }
}
