.rules {
  display: grid;
  gap: 1rem 1.5rem;
  grid-template-columns: repeat(auto-fit, minmax(min(15rem, 100%), 1fr));
  margin: 0;
  padding: 0;

  li { display: flex; gap: 0.7rem; margin: 0; }
  h3 { font-size: 1.15rem; }
  .prop { width: 3.2rem; height: 3.2rem; }

  @media (width < 20rem) {
    li { display: block; }
    h3 { min-height: 2rem; align-content: center; line-height: 1.1; }
    .prop { float: left; width: 2rem; height: 2rem; margin-right: 0.4rem; }
  }
}

.looking-ahead { margin-top: 1rem; }
