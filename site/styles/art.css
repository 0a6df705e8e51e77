/* Every drawing is an ink outline, and a class gives a shape its flat color. */
.art {
  display: block;
  fill: none;
  stroke: var(--ink);
  stroke-width: 3;
  stroke-linecap: round;
  stroke-linejoin: round;

  .thin { stroke-width: 2; }
  .eyes { stroke-width: 4.5; }
  .limb { stroke-width: 5.5; }
  .bare { stroke: none; }

  .dark { fill: #42344c; }
  .white { fill: #fffdf6; }
  .gray { fill: #b9b6c2; }
  .red { fill: #e4553f; }
  .orange { fill: #f09a3e; }
  .yellow { fill: #ffd24a; }
  .green { fill: #6cb162; }
  .teal { fill: #2fa5a0; }
  .frost { fill: #cdeef5; }
  .blue { fill: #4c7fd0; }
  .purple { fill: #9471c4; }
  .pink { fill: #f7a1b4; }
  .brown { fill: #a4673f; }
  .tan { fill: #e0b070; }
  .sand { fill: #f6cf85; }
  .skin-light { fill: #fbd3b2; }
  .skin-mid { fill: #dda06d; }
  .skin-dark { fill: #b0724a; }

  text {
    fill: var(--ink);
    stroke: none;
    font-family: var(--font-heading);
    font-weight: 700;
    text-anchor: middle;
  }
}

.prop { flex: none; width: 2.5rem; height: 2.5rem; }
