#!/usr/bin/env node
// A page test can fill its storage but can't block it, so this does that in Chromium's settings.
const assert = require("node:assert/strict");
const fs = require("node:fs");
const path = require("node:path");
const { newProfile, runScript, startBrowser } = require("./support/browser.js");
const { addBot, click, sleep, texts, waitFor } = require("./support/player.js");

function profileWithSiteDataBlocked() {
  const profile = newProfile();
  const settings = { profile: { default_content_setting_values: { cookies: 2 } } };
  fs.mkdirSync(path.join(profile, "Default"));
  fs.writeFileSync(path.join(profile, "Default", "Preferences"), JSON.stringify(settings));
  return profile;
}

// Runs in the page. Names the words and controls that a notice overlaps.
function findCovered() {
  const notices = [...document.querySelectorAll("[role=alert]")];
  const overlap = (a, b) => a.left < b.right && b.left < a.right && a.top < b.bottom && b.top < a.bottom;
  return [...document.querySelectorAll(".glass:not([role=alert])")]
    .filter(it => notices.some(notice => overlap(notice.getBoundingClientRect(), it.getBoundingClientRect())))
    .map(it => it.ariaLabel ?? it.textContent);
}

runScript(async () => {
  const browser = startBrowser(profileWithSiteDataBlocked());
  for (const [width, height] of [[320, 568], [390, 844], [568, 320]]) {
    const tab = await browser.openTab({ width, height, isTouch: true });
    await addBot(tab, [1]);
    await tab.visit("/");
    await waitFor(tab, "button.primary");
    await sleep(500);
    assert.deepEqual(await texts(tab, "[role=alert]"), []);

    await click(tab, "Start");
    await waitFor(tab, ".advice", "The drill is after you now");
    assert.match((await texts(tab, "[role=alert]")).join(), /^Your changes couldn.t be saved on this device[^,]*$/);
    assert.deepEqual(await tab.run(findCovered), []);
    await tab.close();
  }
});
