#!/usr/bin/env node
// A page test can't hear, so this notes each tone that the built site starts.
const assert = require("node:assert/strict");
const { runScript, startBrowser } = require("./support/browser.js");
const { click, texts } = require("./support/player.js");

// Runs in the page, before its own script. The page's frames then move on only in `listen`.
function installEar() {
  const [requestFrame, start] = [requestAnimationFrame, OscillatorNode.prototype.start];
  const setValue = AudioParam.prototype.setValueAtTime;
  let now = 0, heard = [];
  window.requestAnimationFrame = job => requestFrame(() => job(now));
  AudioParam.prototype.setValueAtTime = function (value, time) {
    this.firstValue ??= value;
    return setValue.call(this, value, time);
  };

  OscillatorNode.prototype.start = function (time) {
    heard.push(`${this.type} ${Math.round(this.frequency.firstValue)}`);
    return start.call(this, time);
  };

  // Lets this many tenths of a second pass. Gives each tone's wave and pitch, by its tenth.
  window.listen = async tenths => {
    const tones = {};
    for (let tenth = 1; tenth <= tenths; tenth++) {
      now += 100;
      for (let i = 0; i < 2; i++) await new Promise(requestFrame);
      if (heard.length > 0) tones[tenth] = heard.splice(0);
    }

    return tones;
  };
}

runScript(async () => {
  const tab = await startBrowser().openTab({ width: 400, height: 300 });
  const listen = tenths => tab.run(tenths => window.listen(tenths), tenths);
  const press = async (code, key) => {
    for (const type of ["keyDown", "keyUp"]) await tab.send("Input.dispatchKeyEvent", { type, code, key });
  };

  await tab.send("Page.addScriptToEvaluateOnNewDocument", { source: `(${installEar})()` });
  await tab.visit("/");
  await click(tab, "Start");
  while ((await texts(tab, "progress")).length === 0) assert.deepEqual(await listen(1), {});

  // The tune is D, E, D, E, G, E, G above middle C, with the C an octave below under its fourth note.
  assert.deepEqual(await listen(21), {
    3: ["sine 294"],
    6: ["sine 330"],
    9: ["sine 294"],
    12: ["sine 330", "sine 131"],
    15: ["sine 392"],
    18: ["sine 330"],
    21: ["sine 392"],
  });

  await press("Escape", "Escape");
  assert.deepEqual(await listen(10), {});
  assert.deepEqual(await texts(tab, "dialog h2"), ["Paused"]);
  await press("Escape", "Escape");

  // The round falls at 2.2 seconds, and takes the countdown away.
  await press("KeyM", "m");
  await press("Space", " ");
  assert.deepEqual(await listen(9), {});
  assert.deepEqual(await texts(tab, "progress"), []);

  // The tune has gone on to its eleventh note, and the same jump is now heard.
  await press("KeyM", "m");
  assert.deepEqual(await listen(3), { 3: ["sine 392"] });
  await press("Space", " ");
  assert.deepEqual(await listen(1), { 1: ["triangle 262"] });
});
