.panel {
  display: flex;
  flex-direction: column;
  margin: 0;
  overflow: hidden;
  border: var(--outline);
  border-radius: 4px;
  background: var(--sheet);
  break-inside: avoid;

  .caption, .ending {
    margin: 0;
    padding: 0.5em 0.8em;
    color: var(--ink);
    font: 1.1rem/1.35 var(--font-story);
  }

  .caption { border-bottom: var(--outline); background: var(--caption); font-style: italic; }
  .ending { flex: 1; border-top: var(--outline); }
}

.picture { position: relative; container-type: inline-size; }
.picture > svg { width: 100%; }

.bubble {
  position: absolute;
  bottom: 76%;
  max-width: 44%;
  margin: 0;
  padding: 0.4em 0.9em;
  border: 2px solid var(--ink);
  border-radius: 1.3em;
  background: #fff;
  font: 700 max(0.7rem, 2.3cqw)/1.1 var(--font-heading);
  text-align: center;
  text-transform: uppercase;
  text-wrap: balance;
  translate: -50% 0;
  width: max-content;

  &.crew { left: 30%; }
  &.stranger { left: 76%; }

  &::after {
    content: "";
    position: absolute;
    top: calc(100% - 0.4em);
    left: 36%;
    width: 0.9em;
    height: 0.9em;
    border: solid var(--ink);
    border-width: 0 2px 2px 0;
    background: linear-gradient(135deg, transparent 42%, #fff 42%);
    transform: scaleY(1.4) rotate(45deg);
  }

  &.crew::after { left: 70%; }
}

/* As in any comic, a flashback has round corners. */
.panel.flashback { --caption: var(--pale-violet); border-radius: 22px; }
.flashback .bubble.stranger { bottom: 73%; left: 79%; max-width: 40%; }
