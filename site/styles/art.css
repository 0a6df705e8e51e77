/* Every drawing is an ink outline, and a class gives a shape its flat color. */
.art {
  display: block;
  fill: none;
  stroke: var(--ink);
  stroke-width: 3;
  stroke-linecap: round;
  stroke-linejoin: round;

  .thin { stroke-width: 2; }
  .eyes { stroke-width: 4.5; }
  .limb { stroke-width: 5.5; }
  .faint { opacity: 0.3; }
  .bare { stroke: none; }

  .dark { fill: #42344c; }
  .white { fill: #fffdf6; }
  .gray { fill: #b9b6c2; }
  .red { fill: #e4553f; }
  .orange { fill: #f09a3e; }
  .yellow { fill: #ffd24a; }
  .green { fill: #6cb162; }
  .teal { fill: #2fa5a0; }
  .frost { fill: #cdeef5; }
  .blue { fill: #4c7fd0; }
  .purple { fill: #9471c4; }
  .pink { fill: #f7a1b4; }
  .brown { fill: #a4673f; }
  .tan { fill: #e0b070; }
  .sand { fill: #f6cf85; }
  .glass { fill: #fff6c4; }
  .skin-light { fill: #fbd3b2; }
  .skin-mid { fill: #dda06d; }
  .skin-dark { fill: #b0724a; }

  text {
    fill: var(--ink);
    stroke: none;
    font-family: var(--font-heading);
    font-weight: 700;
    text-anchor: middle;
  }
}

.prop { flex: none; width: 2.5rem; height: 2.5rem; }

.desert {
  .sky { fill: var(--sky); }
  .sun { fill: #fff8dc; }
  .glow { fill: #fff3c4; opacity: var(--glow, 0.25); }
  .cloud { fill: #fff; opacity: calc(var(--glow, 0.25) * 2.6); }
  .stars { stroke: #fff8dc; stroke-width: 4; }
  .mesa { fill: var(--mesa); }
  .cactus { stroke: #4f8a62; stroke-width: 10; }
  .ground { fill: var(--ground, #f6cf85); }
  .track { fill: #a4673f; opacity: 0.2; }
  .beam { fill: #ffe98a; opacity: 0.45; }
}

.light-dawn { --sky: #ffbf9e; --mesa: #dd8a7c; }
.light-morning { --sky: #a9dde0; --mesa: #dba17a; }
.light-noon { --sky: #78c8e6; --mesa: #e3a869; --ground: #fbdc96; }
.light-afternoon { --sky: #ffd879; --mesa: #d98350; --ground: #f2bf70; }
.light-dusk { --sky: #ee8578; --mesa: #97537c; --ground: #e6a874; }
.light-night { --sky: #303266; --mesa: #4a4580; --ground: #9c8cb4; --glow: 0.06; }

.stopped .vehicle { transform: translate(50px, 322px); }
.stopped .obstacle { transform: translate(600px, 320px); }
.past .vehicle { transform: translate(425px, 322px); }
.past .obstacle { transform: translate(150px, 320px); }

.street {
  .sky { fill: #dcd2f5; }
  .skyline { fill: #bfb0e6; }
  .ground { fill: #f0e9fb; }
  .forbidden { stroke: #d1321b; stroke-width: 6; }
}
