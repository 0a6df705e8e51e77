/* A contrast theme takes backgrounds away, so whatever is drawn in them uses the theme's colors. */
@media (forced-colors: active) {
  .day-bar, .tank, .milestones {
    --ink: CanvasText;
    --paper: Canvas;
    --sheet: Canvas;
    color: var(--ink);
    forced-color-adjust: none;
  }

  .day-bar {
    /* The planner calls it "the green", and this one stands out from both black and white. */
    .gap { background: #0f9418; }
    .visit { background: Canvas; }
    .visit.draft { --ink: Canvas; background: CanvasText; color: Canvas; }
  }

  .gauges .tank span { background: CanvasText; }
  .diary .draft { outline: 2px solid; outline-offset: -2px; }
}
