#!/usr/bin/env node
// A contrast theme takes the page's backgrounds away. This reads the pixels that are left.
import { check, withTab } from "./support/chromium.mjs";

const timingTheMagnet = {
  save: { road: 1, answers: [{ remember: { flashback: "planks", start: 540 } }], has_driven_on: true },
  steps: ["Haggled for a giant magnet"],
};

// These are WCAG's measures, by which a shape needs a contrast of 3 to be told from another.
function luminance(color) {
  const [red, green, blue] = color
    .map(it => it / 255)
    .map(it => (it <= 0.04045 ? it / 12.92 : ((it + 0.055) / 1.055) ** 2.4));
  return 0.2126 * red + 0.7152 * green + 0.0722 * blue;
}

function standsOut(color, other) {
  const [darker, lighter] = [luminance(color), luminance(other)].sort((a, b) => a - b);
  return (lighter + 0.05) / (darker + 0.05) >= 3;
}

const isGreen = ([red, green, blue]) => green > red + 40 && green > blue + 40;

async function checkDayBar(tab, theme) {
  const words = await tab.run(() => document.querySelector(".planner header p").innerText);
  check(words === "Slide it anywhere in the green.", `${theme}: the planner says "${words}"`);

  const rows = await tab.picture(".day-bar");
  const [top, upper, middle] = [rows[2], rows[9], rows[Math.floor(rows.length / 2)]];
  const column = hour => Math.round(((hour - 8) / 12) * top.length);
  const blank = top[column(18)];
  const hasDots = hour =>
    middle.slice(column(hour) + 2, column(hour + 0.25) - 2).some(it => standsOut(it, top[column(hour + 0.1)]));

  for (let hour = 8; hour < 20; hour += 0.25) {
    const color = top[column(hour + 0.1)];
    const fits = 10 <= hour && hour < 16;
    check(fits === (isGreen(color) && standsOut(color, blank)), `${theme}: ${hour} h is ${color}`);
    if (hour < 9 || hour >= 11) {
      check(hasDots(hour) === [8.75, 11].includes(hour), `${theme}: the walk at ${hour} h is wrong`);
    }
  }

  const [planks, magnet] = [upper[column(9.1)], upper[column(10.1)]];
  check(standsOut(planks, magnet), `${theme}: the magnet looks like the planks`);
}

async function checkGauges(tab, theme) {
  for (const [index, share] of [9.5 / 12, 11 / 14, 4 / 9].entries()) {
    const rows = await tab.picture(`.yesterday .gauges > :nth-child(${index + 1}) .tank`);
    const inside = rows[Math.floor(rows.length / 2)].slice(2, -2);
    const filled = inside.filter(it => standsOut(it, inside.at(-4))).length / inside.length;
    check(Math.abs(filled - share) < 0.03, `${theme}: gauge ${index + 1} is ${filled} full`);
  }
}

await withTab(async tab => {
  await tab.resize(1280, 1400);
  for (const theme of ["light", "dark"]) {
    await tab.setMedia({ "forced-colors": "active", "prefers-color-scheme": theme });
    await tab.open(timingTheMagnet);
    await checkDayBar(tab, theme);
    await checkGauges(tab, theme);
  }
});
