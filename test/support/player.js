// The steps that a player takes, in a tab from browser.js.
const { setTimeout: sleep } = require("node:timers/promises");

// The hideouts that these levels start in. Each pair of digits is a step's column and row.
const hideouts = {
  2: ["00", 22, 19],
  7: ["00 12 21 02 20 00", 22, 25],
  10: ["00 12 21 02 20 00 21 12 00", 7, 25],
};

// The moves of site/src/rules/bot.tests, which take 0.2 seconds each. After its arrow, a move has
// "j" to jump, "h" to keep holding a jump, or "x" to dash.
const routes = {
  1: `→x →j . ↑x →j → .j →h .j → . → →x →x ↓x ↓x`,
  7: `↑x . .j ←h → ↓x ↑x . →j →j . ↑x ↑x ↑x ←j ↓x ←j ←h ←j ←h ← .j ←h .j ←h →j →h → ↑x ↑x ←j ↑x ←j . .j ↑x
    ↑x ↑x ↑x ←x ↑x ← ← →j ←h . ↑x ←j .j ←h ←j → → ↑x →x ↓x →x`,
  8: `↑x . .j ←h → ↓x ↑x . →j →j . ↑x ↑x ↑x ↑x ←x ←x ←x ↓x ↓x ↓x . ← ← . ← ← ← ←x ← .j →x → ↓x`,
  9: `←j ←h ← .j . ←j ←h . .j . ←j ←x ←x ←x ↓x ↓x →x . . →j ←h ←x ← ← . .j .j ← .j ←h .j ←h ← . ←x ←x ← →j
    .j . ←j ←x ←x ←x ←x ←x ←x ← ← ↑x ←j ←j ←h ←j . ↓x → → ↓x ↑x .j . ↓x ↓x ↓x ←x ←x`,
};

// Opens the page with a save that has five minutes on its clock and seven catches.
async function openAt(tab, level, { owesEnding = false } = {}) {
  const [steps, x, y] = hideouts[level];
  const path = steps.split(" ").map(([column, row]) => ({ column: +column, row: +row }));
  const save = { hideout: { path, room: { x, y } }, tally: { ticks: 30_000, catches: 7 }, owes_ending: owesEnding };
  await tab.visit("/elsewhere");
  await tab.run(text => localStorage.setItem("progress", text), JSON.stringify(save));
  await tab.visit("/");
}

function texts(tab, selector) {
  return tab.run(selector => [...document.querySelectorAll(selector)].map(it => it.textContent), selector);
}

async function waitFor(tab, selector, words = "") {
  while (!(await texts(tab, selector)).some(text => text.includes(words))) await sleep(20);
}

async function click(tab, label) {
  await waitFor(tab, "button", label);
  await tab.run(label => [...document.querySelectorAll("button")].find(it => it.textContent.includes(label)).click(), label);
}

// Returns as the level's countdown begins.
async function startLevel(tab) {
  await waitFor(tab, "button.primary");
  await tab.run(() => document.querySelector("button.primary").click());
  await waitFor(tab, "progress");
}

// Runs in the page, before its own script. Each frame then counts as ten ticks, however long it
// took, and the bot plays the next of `routes` as each countdown begins.
function installBot(routes) {
  const arrows = { "←": "ArrowLeft", "→": "ArrowRight", "↑": "ArrowUp", "↓": "ArrowDown" };
  const key = (type, code) => code && document.querySelector("main").dispatchEvent(
    new KeyboardEvent(type, { code, key: code, bubbles: true }),
  );

  function* play() {
    for (const route of routes) {
      while (document.querySelector("progress")?.value !== 220) yield;
      for (const [arrow, button] of route.split(/\s+/)) {
        if (button !== "h") key("keyup", "Space");
        if (button === "j") key("keydown", "Space");
        key("keydown", arrows[arrow]);
        if (button === "x") for (const type of ["keydown", "keyup"]) key(type, "KeyX");
        yield;
        yield;
        key("keyup", arrows[arrow]);
      }
    }
  }

  const [bot, requestFrame] = [play(), requestAnimationFrame];
  let frames = 0, lastTime;
  window.requestAnimationFrame = job => requestFrame(time => {
    if (time !== lastTime) {
      [frames, lastTime] = [frames + 1, time];
      bot.next();
    }

    job(frames * 100);
  });
}

// Call this before the page opens. In each level, the bot rests for `restMoves` before its last move.
function addBot(tab, levels, { restMoves = 0 } = {}) {
  const planned = levels.map(level => routes[level].replace(/\S+$/, last => ". ".repeat(restMoves) + last));
  const source = `(${installBot})(${JSON.stringify(planned)})`;
  return tab.send("Page.addScriptToEvaluateOnNewDocument", { source });
}

module.exports = { addBot, click, openAt, sleep, startLevel, texts, waitFor };
