#!/usr/bin/env node
// A page test can read only the canvas's own pixels, so this looks at the built site's screen. With
// the canvas painted red, each see-through piece of glass has to show the red, and its words too.
const { runScript, startBrowser } = require("./support/browser.js");
const { startLevel } = require("./support/player.js");

// Runs in the page during the first level's countdown, and stops it there after a save has failed.
async function freezeOverRed() {
  Storage.prototype.setItem = () => { throw new DOMException("", "QuotaExceededError"); };
  document.querySelector("[aria-label=Mute]").click();
  const lastFrame = window.requestAnimationFrame.bind(window);
  window.requestAnimationFrame = () => 0;
  for (let i = 0; i < 2; i++) await new Promise(lastFrame);

  const pen = document.querySelector("canvas").getContext("2d");
  pen.fillStyle = "#ff3b4e";
  pen.fillRect(0, 0, innerWidth, innerHeight);
  for (const glass of document.querySelectorAll(".glass")) glass.toggleAttribute("data-see-through", true);
  for (const animation of document.getAnimations()) animation.finish();
}

// Runs in the page. For each piece of glass, gives the shares of its pixels that are red and light.
async function measure(png) {
  const bytes = Uint8Array.from(atob(png), letter => letter.charCodeAt(0));
  const pen = new OffscreenCanvas(innerWidth * 2, innerHeight * 2).getContext("2d");
  pen.drawImage(await createImageBitmap(new Blob([bytes])), 0, 0);
  return [...document.querySelectorAll(".glass")].filter(it => it.checkVisibility()).map(glass => {
    const { x, y, width, height } = glass.getBoundingClientRect();
    const { data } = pen.getImageData(x * 2, y * 2, width * 2, height * 2);
    const share = test => data.filter((r, i) => i % 4 === 0 && test(r, data[i + 1])).length * 4 / data.length;
    const [red, light] = [share((r, g) => r > 150 && g < r / 2), share((r, g) => g > 200)];
    return { name: glass.ariaLabel ?? glass.textContent, red, light };
  });
}

async function check(browser, width, height, isTouch) {
  const tab = await browser.openTab({ width, height, isTouch, density: 2 });
  await tab.visit("/");
  await startLevel(tab);
  await tab.run(freezeOverRed);
  const pieces = await tab.run(measure, (await tab.send("Page.captureScreenshot")).data);
  await tab.close();

  // Even over the densest words, more than half of a warning shows.
  const isGood = pieces.length === (isTouch ? 10 : 7) && pieces.every(it => it.red > 0.5 && it.light > 0.002);
  if (!isGood) throw new Error(`at ${width} by ${height}: ${JSON.stringify(pieces, null, 1)}`);
}

runScript(async () => {
  const browser = startBrowser();
  for (const screen of [[568, 320, true], [320, 568, true], [568, 320, false]]) {
    await check(browser, ...screen);
  }
});
