/* A phone is only this narrow if its text is large. What was side by side then goes in a column. */
@media (width < 20rem) {
  dialog { padding-inline: 12px; }
  h2, .toast { overflow-wrap: anywhere; }
  .pitch h2 { letter-spacing: -0.035em; }
  .rules li { display: block; }
  .rules .prop { float: left; width: 2rem; height: 2rem; margin-right: 0.4rem; }
  .rules h3 { min-height: 2rem; align-content: center; line-height: 1.1; }

  .up-ahead ol, .gauges { grid-template-columns: minmax(0, 1fr); }
  .up-ahead ol > li { padding-inline: 0.25rem; }
  .things { --thing-width: 5.3rem; }
  .diary span { grid-column: 2 / -1; }

  .stepper button:not(.plain, .ghost) { padding-inline: 0.3em; }
  .stepper select { font-family: var(--font-heading); }

  /* Bubbles this large would hide the picture, so they stand above it and only overlap its sky. */
  .picture { display: flex; flex-wrap: wrap; align-items: end; background: #fff; }
  .picture > svg { order: 1; }

  .panel .picture .bubble {
    position: relative;
    inset: auto;
    flex: 1 1 0;
    max-width: max-content;
    margin: 4px 2px -7cqw;
    padding-inline: 0.5em;
    translate: none;

    &.stranger { margin-left: auto; }
  }
}
