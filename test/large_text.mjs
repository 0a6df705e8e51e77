#!/usr/bin/env node
// The page has to fit its window at whatever font size the browser is set to, up to 24.
import { check, withTab } from "./support/chromium.mjs";
import { screens } from "./support/screens.mjs";

function measureControls() {
  const { scrollWidth, clientWidth } = document.documentElement;
  const boxes = [...document.querySelectorAll(".day-bar, button, select")]
    .map(it => it.getBoundingClientRect());
  return {
    fits: scrollWidth <= clientWidth && boxes.every(it => it.left >= 0 && it.right <= clientWidth),
    places: JSON.stringify(boxes),
  };
}

async function checkSliding(tab, where) {
  await tab.open(screens["the first trouble"]);
  check((await tab.run(measureControls)).fits, `${where}: the first trouble is too wide`);
  await tab.press("Borrowed some planks");
  await tab.run(() => scrollTo(0, document.querySelector(".planner").offsetTop));
  const { fits, places } = await tab.run(measureControls);
  check(fits, `${where}: timing the planks is too wide`);
  for (let hour = 9.25; hour <= 15; hour += 0.25) {
    await tab.press("Later");
    check((await tab.run(measureControls)).places === places, `${where}: they moved at ${hour} h`);
  }
}

// Large text moves the road button down the page, where a late second click could find a road.
async function checkRoadButton(tab, where) {
  await tab.open(screens["the roads"]);
  const isClear = await tab.run(() => {
    const [button, roads] = [".masthead button:last-of-type", ".roads"]
      .map(it => document.querySelector(it).getBoundingClientRect());
    return button.bottom < roads.top;
  });
  check(isClear, `${where}: a road opens under the road button`);
}

// Everything has to be inside the window and any frame around it, with each word whole and clear of
// the others. This also gives the font size of each text.
function inspectLayout() {
  const root = document.querySelector("dialog") ?? document.documentElement;
  const width = document.documentElement.clientWidth;
  const isShown = it =>
    it.checkVisibility({ visibilityProperty: true }) && !it.closest("svg *, option, .sr-only")
    && !it.matches(".toasts")
    && getComputedStyle(it).clipPath === "none";
  const name = it => [it.localName, ...it.classList].join(".");
  const faults = new Set(), sizes = {}, words = [];
  if (root.scrollWidth > root.clientWidth) faults.add("it scrolls sideways");

  function checkInside(box, element, what) {
    if (box.left < -1 || box.right > width + 1) faults.add(`${what} is off the screen`);
    const frame = element.closest(".bubble, .panel, .comic, .prospect, .yesterday, button, dialog");
    const edges = frame?.getBoundingClientRect() ?? box;
    if (box.left < edges.left - 1 || box.right > edges.right + 1
      || (frame !== root && box.bottom > edges.bottom + 1)) {
      faults.add(`${what} spills out of ${name(frame)}`);
    }
  }

  for (const element of [...root.querySelectorAll("body *")].filter(isShown)) {
    checkInside(element.getBoundingClientRect(), element.parentElement, name(element));
    for (const text of [...element.childNodes].filter(it => it instanceof Text && it.data)) {
      const size = parseFloat(getComputedStyle(element).fontSize);
      sizes[`${name(element)} "${text.data}"`] = size;
      for (const { 0: word, index } of text.data.matchAll(/[\p{L}\d:']+/gu)) {
        const range = new Range();
        range.setStart(text, index);
        range.setEnd(text, index + word.length);
        const [box, ...rest] = range.getClientRects();
        checkInside(box, element, `"${word}"`);

        // A toast lies over the page, and may have to break a link anywhere.
        if (element.closest(".toast")) continue;
        if (rest.length > 0) faults.add(`"${word}" is split`);
        words.push({ word, size, left: box.left, right: box.right, y: box.top + box.height / 2 });
      }
    }
  }

  for (const [i, a] of words.entries()) {
    for (const b of words.slice(0, i)) {
      const isLevel = Math.abs(a.y - b.y) < 0.7 * Math.min(a.size, b.size);
      if (isLevel && a.left < b.right - 1 && b.left < a.right - 1) {
        faults.add(`"${a.word}" is on top of "${b.word}"`);
      }
    }
  }

  return { faults: [...faults], sizes };
}

// The style sheets change the layout at these widths, in rem, so each is tried from both sides.
const breakpoints = [20, 36, 62];
const defaultSizes = {};

async function checkScreen(tab, name, fontSize) {
  await tab.open(screens[name]);
  const widths = [320, 360, 390, ...breakpoints.flatMap(it => [it * fontSize - 1, it * fontSize])];
  for (const width of new Set(widths.filter(it => it >= 320))) {
    const where = `${name}, ${width} wide at size ${fontSize}`;
    await tab.resize(width, 60 * fontSize);
    const { faults, sizes } = await tab.run(inspectLayout);
    check(faults.length === 0, `${where}: ${faults.join(", ")}`);
    if (width > 320) continue;

    defaultSizes[name] ??= sizes;
    const shrunk = Object.keys(sizes)
      .filter(text => sizes[text] < (defaultSizes[name][text] * fontSize) / 16 - 0.1);
    check(shrunk.length === 0, `${where}: ${shrunk[0]} is smaller than was asked for`);
  }
}

for (const fontSize of [16, 20, 24]) {
  await withTab(async tab => {
    await tab.setMedia();
    for (const name of Object.keys(screens)) await checkScreen(tab, name, fontSize);
    for (const width of [320, 360, 390]) {
      await tab.resize(width, 768);
      await checkSliding(tab, `${width} wide at size ${fontSize}`);
      await checkRoadButton(tab, `${width} wide at size ${fontSize}`);
    }
  }, { fontSize });
}
