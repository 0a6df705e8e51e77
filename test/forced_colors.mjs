#!/usr/bin/env node
// A contrast theme takes the page's backgrounds away. This reads the pixels that are left.
import { check, withTab } from "./support/chromium.mjs";
import { screens } from "./support/screens.mjs";

// These are WCAG's measures, by which a shape needs a contrast of 3 to be told from another.
function luminance(color) {
  const [red, green, blue] = color
    .map(it => it / 255)
    .map(it => (it <= 0.04045 ? it / 12.92 : ((it + 0.055) / 1.055) ** 2.4));
  return 0.2126 * red + 0.7152 * green + 0.0722 * blue;
}

function standsOut(color, other) {
  const [darker, lighter] = [luminance(color), luminance(other)].sort((a, b) => a - b);
  return (lighter + 0.05) / (darker + 0.05) >= 3;
}

const isGreen = ([red, green, blue]) => green > red + 40 && green > blue + 40;

async function checkDayBar(tab, theme) {
  const words = await tab.run(() => document.querySelector(".planner header p").innerText);
  check(words === "Slide it anywhere in the green.", `${theme}: the planner says "${words}"`);

  const rows = await tab.picture(".day-bar");
  const [top, upper, middle] = [rows[2], rows[9], rows[Math.floor(rows.length / 2)]];
  const column = hour => Math.round(((hour - 8) / 12) * top.length);
  const blank = top[column(18)];
  const hasDots = hour =>
    middle.slice(column(hour) + 2, column(hour + 0.25) - 2).some(it => standsOut(it, top[column(hour + 0.1)]));

  for (let hour = 8; hour < 20; hour += 0.25) {
    const color = top[column(hour + 0.1)];
    const fits = 10 <= hour && hour < 16;
    check(fits === (isGreen(color) && standsOut(color, blank)), `${theme}: ${hour} h is ${color}`);
    if (hour < 9 || hour >= 11) {
      check(hasDots(hour) === [8.75, 11].includes(hour), `${theme}: the walk at ${hour} h is wrong`);
    }
  }

  const [planks, magnet] = [upper[column(9.1)], upper[column(10.1)]];
  check(standsOut(planks, magnet), `${theme}: the magnet looks like the planks`);
}

async function checkGauges(tab, theme) {
  for (const [index, share] of [9.5 / 12, 11 / 14, 4 / 9].entries()) {
    const rows = await tab.picture(`.yesterday .gauges > :nth-child(${index + 1}) .tank`);
    const inside = rows[Math.floor(rows.length / 2)].slice(2, -2);
    const filled = inside.filter(it => standsOut(it, inside.at(-4))).length / inside.length;
    check(Math.abs(filled - share) < 0.03, `${theme}: gauge ${index + 1} is ${filled} full`);
  }
}

// Anything without words is there for its looks, and so are the classes that mark a state. This
// gives each kind of them that the page has, with the way to take it away. The drawings in .art keep
// their own colors.
function findMarks() {
  const name = it => [it.localName, ...it.classList].join(".");
  const isShown = it => it.checkVisibility({ visibilityProperty: true });
  const everything = [...(document.querySelector("dialog") ?? document.body).querySelectorAll("*")];
  const marks = new Map();
  const add = (element, kind, removal) => {
    if (!marks.has(kind)) marks.set(kind, { element, ...removal });
  };
  for (const element of everything.filter(it => isShown(it) && !it.closest(".art"))) {
    const kind = `${name(element.parentElement)} > ${name(element)}`;
    for (const state of ["draft", "passed", "lit", "used"]) {
      if (element.classList.contains(state)) add(element, `the state of ${kind}`, { state });
    }
    if (element.ariaCurrent) add(element, `the current ${kind}`, { attribute: "aria-current" });

    const isIcon = element.localName === "svg" && !element.closest(".star-row > :not(.lit)");
    const isShape = element instanceof HTMLElement && !element.firstElementChild && !element.textContent;
    const { width, height } = element.getBoundingClientRect();
    if ((isIcon || isShape) && width * height > 0 && !element.closest(":disabled")) add(element, kind, {});
  }

  window.marks = marks;
  return [...marks.keys()];
}

// Compares a picture of each mark with one of a stand-in that lacks it.
async function checkMarks(tab, where, checked) {
  for (const kind of await tab.run(findMarks)) {
    if (checked.has(kind)) continue;
    checked.add(kind);
    await tab.run(kind => marks.get(kind).element.setAttribute("data-mark", ""), kind);
    const before = (await tab.picture("[data-mark]")).flat();
    await tab.run(kind => {
      const { element, state, attribute } = marks.get(kind);
      const blank = element.cloneNode(element.localName !== "svg");
      if (state) blank.classList.remove(state);
      else if (attribute) blank.removeAttribute(attribute);
      else if (element.localName !== "svg") blank.style.visibility = "hidden";
      element.replaceWith(blank);
    }, kind);
    const after = (await tab.picture("[data-mark]")).flat();
    await tab.run(kind => {
      document.querySelector("[data-mark]").replaceWith(marks.get(kind).element);
      marks.get(kind).element.removeAttribute("data-mark");
    }, kind);
    check(before.some((color, i) => standsOut(color, after[i])), `${where}: ${kind} can't be seen`);
  }
}

await withTab(async tab => {
  await tab.resize(1280, 2400);
  for (const theme of ["light", "dark"]) {
    await tab.setMedia({ "forced-colors": "active", "prefers-color-scheme": theme });
    await tab.open(screens["timing the magnet"]);
    await checkDayBar(tab, theme);
    await checkGauges(tab, theme);

    const checked = new Set();
    for (const [name, screen] of Object.entries(screens)) {
      await tab.open(screen);
      await checkMarks(tab, `${theme}, ${name}`, checked);
    }
  }
});
