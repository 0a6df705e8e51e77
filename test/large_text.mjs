#!/usr/bin/env node
// The page has to fit its window at whatever font size the browser is set to, up to 24.
import { check, withTab } from "./support/chromium.mjs";
import { screens } from "./support/screens.mjs";

function measureControls() {
  const { scrollWidth, clientWidth } = document.documentElement;
  const boxes = [...document.querySelectorAll(".day-bar, button, select")]
    .map(it => it.getBoundingClientRect());
  return {
    fits: scrollWidth <= clientWidth && boxes.every(it => it.left >= 0 && it.right <= clientWidth),
    places: JSON.stringify(boxes),
  };
}

async function checkSliding(tab, where) {
  await tab.open(screens["the first trouble"]);
  check((await tab.run(measureControls)).fits, `${where}: the first trouble is too wide`);
  await tab.press("Borrowed some planks");
  await tab.run(() => scrollTo(0, document.querySelector(".planner").offsetTop));
  const { fits, places } = await tab.run(measureControls);
  check(fits, `${where}: timing the planks is too wide`);
  for (let hour = 9.25; hour <= 15; hour += 0.25) {
    await tab.press("Later");
    check((await tab.run(measureControls)).places === places, `${where}: they moved at ${hour} h`);
  }
}

await withTab(async tab => {
  await tab.setMedia();
  for (const width of [320, 360, 390]) {
    await tab.resize(width, 768);
    await checkSliding(tab, `${width} wide`);
  }
}, { fontSize: 24 });
