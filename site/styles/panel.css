.panel {
  display: flex;
  flex-direction: column;
  margin: 0;
  overflow: hidden;
  border: var(--outline);
  border-radius: 4px;
  background: var(--sheet);
  break-inside: avoid;

  .caption, .ending {
    margin: 0;
    padding: 0.5em 0.8em;
    color: var(--ink);
    font: 1.1rem/1.35 var(--font-story);
  }

  .caption { border-bottom: var(--outline); background: var(--caption); font-style: italic; }
  .ending { flex: 1; border-top: var(--outline); }
}

.picture { position: relative; container-type: inline-size; }
.picture > svg { width: 100%; }

.bubble {
  padding: 0.4em 0.9em;
  border: 2px solid var(--ink);
  border-radius: 1.3em;
  background: #fff;
  font: 700 max(0.7rem, 2.3cqw)/1.1 var(--font-heading);
  text-align: center;
  text-transform: uppercase;
  text-wrap: balance;
  width: max-content;

  &::after {
    content: "";
    position: absolute;
    top: calc(100% - 0.4em);
    left: 1.5em;
    width: 0.9em;
    height: 0.9em;
    border: solid var(--ink);
    border-width: 0 2px 2px 0;
    background: linear-gradient(135deg, transparent 42%, #fff 42%);
    transform: scaleY(1.4) rotate(45deg);
  }

  &.crew::after { right: 1.2em; left: auto; }
}

/* As in any comic, a flashback has round corners. */
.panel.flashback { --caption: var(--pale-violet); border-radius: 22px; }
.flashback .bubble.stranger::after { right: 1.6em; left: auto; }

/* A bubble lies over the picture. It grows up from its foot until it meets the caption, and then
   grows down. */
@media (width >= 20rem) {
  .bubble { position: absolute; top: 0; translate: 0 max(-6px, var(--foot) - 100%); }

  /* Each is anchored at the end that has its tail, which then stays over the speaker. */
  .bubble.crew { --foot: 10.8cqw; right: 54%; max-width: 44%; }
  .bubble.stranger { --foot: 14cqw; left: 64%; max-width: 35%; }
  .flashback .bubble.stranger { --foot: 11.7cqw; right: 13%; left: auto; max-width: 44%; }
}

/* Here the bubbles would hide the picture, so they stand above it and only overlap its sky. */
@media (width < 20rem) {
  .picture { display: flex; flex-wrap: wrap; align-items: end; background: #fff; }
  .picture > svg { order: 1; }
  .bubble { position: relative; flex: 1 1 0; max-width: max-content; margin: 4px 2px -7cqw; padding-inline: 0.5em; }
  .bubble.stranger { margin-left: auto; }
}
