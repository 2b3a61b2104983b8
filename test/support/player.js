// The steps that a player takes, in a tab from browser.js.
const { setTimeout: sleep } = require("node:timers/promises");

// The hideouts that these levels start in. Each pair of digits is a step's column and row.
const hideouts = {
  2: ["00", 22, 19],
  7: ["00 12 21 02 20 00", 22, 25],
  10: ["00 12 21 02 20 00 21 12 00", 7, 25],
};

// Opens the page with a save that has five minutes on its clock and seven catches.
async function openAt(tab, level, { owesEnding = false } = {}) {
  const [steps, x, y] = hideouts[level];
  const path = steps.split(" ").map(([column, row]) => ({ column: +column, row: +row }));
  const save = { hideout: { path, room: { x, y } }, tally: { ticks: 30_000, catches: 7 }, owes_ending: owesEnding };
  await tab.visit("/elsewhere");
  await tab.run(text => localStorage.setItem("progress", text), JSON.stringify(save));
  await tab.visit("/");
}

function texts(tab, selector) {
  return tab.run(selector => [...document.querySelectorAll(selector)].map(it => it.textContent), selector);
}

async function waitFor(tab, selector) {
  while ((await texts(tab, selector)).length === 0) await sleep(20);
}

// Returns as the level's countdown begins.
async function startLevel(tab) {
  await waitFor(tab, "button.primary");
  await tab.run(() => document.querySelector("button.primary").click());
  await waitFor(tab, "progress");
}

module.exports = { openAt, sleep, startLevel, texts, waitFor };
