.masthead {
  display: flex;
  flex-wrap: wrap;
  gap: 0.25rem;
  align-items: center;
  margin-bottom: 0.7rem;

  h1 {
    margin-right: auto;
    padding: 0.15em 0.6em;
    border: 2px solid var(--ink);
    background: #ffd24a;
    box-shadow: 3px 3px 0 var(--ink);
    font-size: clamp(1.1rem, 4vw, 1.5rem);
    font-style: italic;
    rotate: -1.5deg;
  }

  /* On a phone, the buttons' words are left to screen readers. */
  @media (width < 36rem) {
    button span { position: absolute; width: 1px; overflow: hidden; clip-path: inset(50%); }
  }

  @media print { button { display: none; } }
}
