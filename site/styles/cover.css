.masthead {
  display: flex;
  flex-wrap: wrap;
  gap: 0.25rem;
  align-items: center;
  margin-bottom: 0.7rem;

  h1 {
    margin-right: auto;
    padding: 0.15em 0.6em;
    border: 2px solid var(--ink);
    background: #ffd24a;
    box-shadow: 3px 3px 0 var(--ink);
    font-size: clamp(1.1rem, 4vw, 1.5rem);
    font-style: italic;
    rotate: -1.5deg;
  }

  /* On a phone, the buttons' words are left to screen readers. */
  @media (width < 36rem) {
    button span { position: absolute; width: 1px; overflow: hidden; clip-path: inset(50%); }
  }
}

.cover {
  display: grid;
  gap: clamp(1.25rem, 6vh, 3.5rem) 2.5rem;
  grid-template-columns: minmax(0, 1fr);
  align-items: center;
  margin-top: clamp(1rem, 4vw, 7vh);

  .panel { box-shadow: 6px 6px 0 var(--ink); }
  .rules { grid-column: 1 / -1; }
  @media (width >= 62rem) { grid-template-columns: minmax(0, 1fr) 21rem; }
}

.pitch {
  display: grid;
  gap: 0.9rem;
  justify-items: start;

  h2 { font-size: 2.45rem; line-height: 1; }
  em { display: block; color: var(--violet); }
  p { font: 1.2rem/1.35 var(--font-story); }
  button.primary { margin-top: 0.4rem; font-size: 1.35rem; }
}

.rules {
  display: grid;
  gap: 1rem 1.5rem;
  grid-template-columns: repeat(auto-fit, minmax(min(15rem, 100%), 1fr));
  margin: 0;
  padding: 0;

  li { display: flex; gap: 0.7rem; margin: 0; }
  h3 { font-size: 1.15rem; }
  .prop { width: 3.2rem; height: 3.2rem; }
}

.looking-ahead { margin-top: 1rem; }

.roads {
  display: grid;
  gap: 0.4rem;
  grid-template-columns: repeat(auto-fill, minmax(2.6rem, 1fr));

  button {
    display: grid;
    gap: 0;
    justify-items: center;
    padding: 0.25rem 0;
    border: 2px solid var(--ink);
    border-radius: var(--radius);
    font: 700 1.15rem var(--font-heading);
  }

  button:hover, [aria-current] { background: var(--caption); }
  .star-row { font-size: 0.6rem; }
}
