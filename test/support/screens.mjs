// Every kind of screen, each as the save, the address and the presses that lead to it.
const fixed = (flashback, hour) => ({ remember: { flashback, start: hour * 60 } });
const after = (road, ...answers) => ({ road, answers, has_driven_on: true });

const planks = fixed("planks", 9);
const busyDay = [
  planks, fixed("magnet", 10), { unpack: "goat" }, fixed("gossip", 17.5), fixed("rope", 11.25),
  fixed("parasol", 12.5), { unpack: "planks" }, { unpack: "gossip" },
];
// This is `first_crossing`, from site/src/rules/helpers.tests, but any full day would do here.
const crossing = [
  ...busyDay, { unpack: "magnet" }, { unpack: "parasol" }, fixed("camel_talk", 13.75),
  { unpack: "grandpa" },
];

export const screens = {
  "the cover": {},
  "the first trouble": { save: after(1) },
  "timing the planks": { save: after(1), steps: ["Borrowed some planks"] },
  "timing the magnet": { save: after(1, planks), steps: ["Haggled for a giant magnet"] },
  "timing a favor": { save: after(1, planks), steps: ["Had lunch with the mechanic's aunt"] },
  "things at hand": { save: after(1, ...busyDay) },
  "the last trouble behind": { save: { road: 1, answers: crossing } },
  "the rules": { steps: ["How to play"] },
  "the roads": { save: after(1, planks), steps: ["Road 1 of 40"] },
  "the hard way": { save: after(1), steps: ["Do it the hard way"] },
  "giving up": { save: after(1, "hard_way", "hard_way"), steps: ["Give up"] },
  "the comics": { save: after(1, ...crossing) },
  // The clipboard refuses a press that no person made, so the link is shown in its place.
  "a link to copy": { save: after(1, ...crossing), steps: ["Copy a link"], until: ".toast" },
  "a friend's comics": { save: after(1, planks), address: "/?comic=16-hard_way-hard_way-give_up" },
  "a bad link": { address: "/?comic=garbled" },
};
