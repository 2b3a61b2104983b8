// The steps that a player takes, in a tab from browser.js.
const { setTimeout: sleep } = require("node:timers/promises");

// site/src/helpers/scripts.tests checks these hideouts and routes against the game. To add one, or
// to make one again after a change to a level or to how she moves, paste in what this prints:
//
//     stet eval site/src/helpers/scripts.tests 'hideout(7)' 'route(7)'

// The hideouts that these levels start in: a path, in which each pair of digits is a step's column
// and row, and then her room's x and y.
const hideouts = {
  2: ["00", 22, 19],
  7: ["00 12 21 02 20 00", 22, 25],
  10: ["00 12 21 02 20 00 21 12 00", 7, 25],
};

// The moves of site/src/rules/bot.tests, which take 0.2 seconds each. After its arrow, or "." for
// none, a move has "j" to jump, "h" to keep holding a jump, or "x" to dash.
const routes = {
  1: `→x →j . ↑x →j → .j →h .j → . → →x →x ↓x ↓x`,
  7: `↑x . .j ←h → ↓x ↑x . →j →j . ↑x ↑x ↑x ←j ↓x ←j ←h ←j ←h ← .j ←h .j ←h →j →h → ↑x ↑x ←j ↑x ←j . .j ↑x
    ↑x ↑x ↑x ←x ↑x ← ← →j ←h . ↑x ←j .j ←h ←j → → ↑x →x ↓x →x`,
  8: `↑x . .j ←h → ↓x ↑x . →j →j . ↑x ↑x ↑x ↑x ←x ←x ←x ↓x ↓x ↓x . ← ← . ← ← ← ←x ← .j →x → ↓x`,
  9: `←j ←h ← .j . ←j ←h . .j . ←j ←x ←x ←x ↓x ↓x →x . . →j ←h ←x ← ← . .j .j ← .j ←h .j ←h ← . ←x ←x ← →j
    .j . ←j ←x ←x ←x ←x ←x ←x ← ← ↑x ←j ←j ←h ←j . ↓x → → ↓x ↑x .j . ↓x ↓x ↓x ←x ←x`,
};

// Opens the page with a save that has five minutes on its clock and seven catches. It's written
// where earlier versions saved, which the page reads but never clears. test/crash.js relies on that:
// if a crash took a newer save, this is the one that would show.
async function openWithOlderSave(tab, level, { owesEnding = false } = {}) {
  const [steps, x, y] = hideouts[level];
  const path = steps.split(" ").map(([column, row]) => ({ column: +column, row: +row }));
  const save = { hideout: { path, room: { x, y } }, tally: { ticks: 30_000, catches: 7 }, owes_ending: owesEnding };

  // This page shares the game's storage, and the game isn't running there.
  await tab.visit("/elsewhere");
  await tab.run(text => localStorage.setItem("progress", text), JSON.stringify(save));
  await tab.visit("/");
}

function texts(tab, selector) {
  return tab.run(selector => [...document.querySelectorAll(selector)].map(it => it.textContent), selector);
}

async function waitFor(tab, selector, words = "") {
  while (!(await texts(tab, selector)).some(text => text.includes(words))) await sleep(20);
}

// This goes by a part of the label, and needs no pointer, so it works on a touch screen too.
async function click(tab, label) {
  await waitFor(tab, "button", label);
  await tab.run(label => [...document.querySelectorAll("button")].find(it => it.textContent.includes(label)).click(), label);
}

// Returns as the level's countdown begins.
async function startLevel(tab) {
  await waitFor(tab, "button.primary");
  await tab.run(() => document.querySelector("button.primary").click());
  await waitFor(tab, "progress");
}

// A best time is on disk a moment after a finish, and until then the page has the browser ask before
// it's left. A script's `visit` isn't asked, and would lose the time.
async function waitForBestOnDisk(tab) {
  while (!await tab.run(() => dispatchEvent(new Event("beforeunload", { cancelable: true })))) await sleep(20);
}

// Runs in the page, before its own script. Each frame then counts as ten ticks, however long it
// took, so that a route plays the same on a busy machine, and the bot plays the next of `routes` as
// each countdown begins.
function installBot(routes) {
  const arrows = { "←": "ArrowLeft", "→": "ArrowRight", "↑": "ArrowUp", "↓": "ArrowDown" };
  const key = (type, code) => code && document.querySelector("main").dispatchEvent(
    new KeyboardEvent(type, { code, key: code, bubbles: true }),
  );

  // Each `yield` waits for a frame, so a move has two.
  function* play() {
    for (const route of routes) {
      // A countdown has 220 ticks left only while the level's clock is at zero.
      while (document.querySelector("progress")?.value !== 220) yield;
      for (const [arrow, button] of route.split(/\s+/)) {
        if (button !== "h") key("keyup", "Space");
        if (button === "j") key("keydown", "Space");
        key("keydown", arrows[arrow]);
        if (button === "x") for (const type of ["keydown", "keyup"]) key(type, "KeyX");
        yield;
        yield;
        key("keyup", arrows[arrow]);
      }
    }
  }

  const [bot, requestFrame] = [play(), requestAnimationFrame];
  let frames = 0, lastTime;
  window.requestAnimationFrame = job => requestFrame(time => {
    // Several jobs can share a frame, and it's counted once.
    if (time !== lastTime) {
      [frames, lastTime] = [frames + 1, time];
      bot.next();
    }

    job(frames * 100);
  });
}

// Call this before the page opens. In each level, the bot rests for `restMoves` before its last move.
function addBot(tab, levels, { restMoves = 0 } = {}) {
  const planned = levels.map(level => routes[level].replace(/\S+$/, last => ". ".repeat(restMoves) + last));
  const source = `(${installBot})(${JSON.stringify(planned)})`;
  return tab.send("Page.addScriptToEvaluateOnNewDocument", { source });
}

module.exports = { addBot, click, openWithOlderSave, sleep, startLevel, texts, waitFor, waitForBestOnDisk };
