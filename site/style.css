@import "stet/look";

/* Each sheet is named for the part of the page that it styles. Parts that several screens share
   come first, so that a screen can refine them. */
@import "./styles/art.css";
@import "./styles/panel.css";
@import "./styles/day_bar.css";
@import "./styles/thing_list.css";
@import "./styles/shield.css";
@import "./styles/masthead.css";
@import "./styles/cover.css";
@import "./styles/help.css";
@import "./styles/road_picker.css";
@import "./styles/today.css";
@import "./styles/route.css";
@import "./styles/choices.css";
@import "./styles/up_ahead.css";
@import "./styles/planner.css";
@import "./styles/yesterday.css";
@import "./styles/ending.css";
@import "./styles/comics.css";

/* These follow the browser's settings, over all of the above. */
@import "./styles/motion.css";
@import "./styles/contrast.css";

@palette { color: #c93d28; gray: warm }

/* Today is drawn in the colors of sand, and yesterday in violet. */
:root {
  --ink: #2a1e30;
  --faded-ink: #65566b;
  --paper: #fbf0d9;
  --sheet: #fffdf6;
  --caption: #ffe58f;
  --alarm: #b5301c;
  --violet: #5b44a0;
  --pale-violet: #e9e2f8;
  --with-us: #dff2d0;
  --outline: 3px solid var(--ink);
  --radius: 6px;
  --font-size: 0.9375rem;
  --font-story: "Iowan Old Style", Charter, Georgia, "Liberation Serif", serif;
  --font-heading: "Avenir Next Condensed", "Arial Narrow", "Liberation Sans Narrow",
    "Roboto Condensed", sans-serif-condensed, sans-serif;
}

body {
  min-height: 100dvh;
  background: radial-gradient(#c9914433 1px, transparent 1.4px) 0 0 / 9px 9px, var(--paper);
}

h1, h2, h3 {
  margin: 0;
  font-family: var(--font-heading);
  font-weight: 700;
  letter-spacing: 0.02em;
  text-transform: uppercase;
}

p { margin: 0; }
[tabindex="-1"]:focus { outline: none; }

/* With :where, any rule that names a part outweighs this one. */
button:where(:not(.plain, .ghost)), .button {
  max-width: 100%;
  height: auto;
  padding: 0.5em 1em;
  border: 2px solid var(--ink);
  box-shadow: 0 3px 0 var(--ink);
  font: 700 1.05rem/1.2 var(--font-heading);
  letter-spacing: 0.03em;
  text-transform: uppercase;
  white-space: normal;

  &:active:not(:disabled) { box-shadow: none; translate: 0 3px; }
}

:is(button, .button):not(.plain, .ghost, .primary) { background: var(--sheet); }
:is(button, .button):not(.plain, .ghost, .primary, :disabled):hover { background: var(--caption); }

dialog { border: var(--outline); background: var(--sheet); }
dialog h2 { font-size: 1.5rem; }
dialog > :is(h2, p) { margin-bottom: 0.75rem; }

/* A phone is only this narrow if its text is large. At the same width, each part's own sheet puts
   what was side by side in a column. */
@media (width < 20rem) {
  dialog { padding-inline: 12px; }
  h2, .toast { overflow-wrap: anywhere; }
}

.page {
  max-width: 82rem;
  margin-inline: auto;
  padding: 0.75rem clamp(12px, 2vw, 1.5rem) 2rem;
  background: none;
  color: var(--ink);
}
