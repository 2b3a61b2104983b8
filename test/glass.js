#!/usr/bin/env node
// A page test can read only the canvas's own pixels, so this looks at the built site's screen. With
// the canvas painted red, each see-through piece of glass has to show the red, and its words too.
const { spawn, spawnSync } = require("node:child_process");
const { once } = require("node:events");
const fs = require("node:fs");
const http = require("node:http");
const os = require("node:os");
const path = require("node:path");

const { SITE, CHROME, CHROME_PATH } = process.env;
const types = { ".html": "text/html", ".js": "text/javascript", ".css": "text/css" };

function serveSite() {
  return http.createServer((request, response) => {
    const file = path.join(SITE, request.url === "/" ? "index.html" : request.url);
    if (!fs.existsSync(file)) return response.writeHead(404).end();
    response.writeHead(200, { "content-type": types[path.extname(file)] ?? "text/plain" });
    response.end(fs.readFileSync(file));
  }).listen(0, "127.0.0.1");
}

// Returns Chromium's process, and a function that calls its DevTools protocol.
function startChromium(profile) {
  const names = [CHROME, CHROME_PATH, "chromium", "chromium-browser", "google-chrome"];
  const program = names.find(name => name && !spawnSync(name, ["--version"]).error);
  if (!program) throw new Error("this needs Chromium, on PATH or in CHROME_PATH");
  const flags = ["--headless", "--remote-debugging-pipe", `--user-data-dir=${profile}`];
  if (process.getuid?.() === 0) flags.push("--no-sandbox");
  const chromium = spawn(program, flags, { stdio: ["ignore", "ignore", "ignore", "pipe", "pipe"] });

  const waiting = [];
  let unread = "";
  chromium.stdio[4].setEncoding("utf8").on("data", text => {
    const messages = (unread + text).split("\0");
    unread = messages.pop();
    for (const reply of messages.map(message => JSON.parse(message))) waiting[reply.id]?.(reply);
  });

  const call = (method, params, sessionId) => new Promise((resolve, reject) => {
    const id = waiting.push(({ error, result }) => error ? reject(error) : resolve(result)) - 1;
    chromium.stdio[3].write(JSON.stringify({ id, method, params, sessionId }) + "\0");
  });

  return { chromium, call };
}

// Runs in the page, and stops it in the first level's countdown.
async function freezeOverRed() {
  const pause = ms => new Promise(resolve => setTimeout(resolve, ms));
  while (!document.querySelector("button.primary")) await pause(20);
  document.querySelector("button.primary").click();
  while (!document.querySelector("progress")) await pause(20);
  const lastFrame = window.requestAnimationFrame.bind(window);
  window.requestAnimationFrame = () => 0;
  for (let i = 0; i < 2; i++) await new Promise(lastFrame);

  const pen = document.querySelector("canvas").getContext("2d");
  pen.fillStyle = "#ff3b4e";
  pen.fillRect(0, 0, innerWidth, innerHeight);
  for (const glass of document.querySelectorAll(".glass")) glass.toggleAttribute("data-see-through", true);
  for (const animation of document.getAnimations()) animation.finish();
}

// Runs in the page. For each piece of glass, gives the shares of its pixels that are red and light.
async function measure(png) {
  const bytes = Uint8Array.from(atob(png), letter => letter.charCodeAt(0));
  const pen = new OffscreenCanvas(innerWidth * 2, innerHeight * 2).getContext("2d");
  pen.drawImage(await createImageBitmap(new Blob([bytes])), 0, 0);
  return [...document.querySelectorAll(".glass")].filter(it => it.checkVisibility()).map(glass => {
    const { x, y, width, height } = glass.getBoundingClientRect();
    const { data } = pen.getImageData(x * 2, y * 2, width * 2, height * 2);
    const share = test => data.filter((r, i) => i % 4 === 0 && test(r, data[i + 1])).length * 4 / data.length;
    const [red, light] = [share((r, g) => r > 150 && g < r / 2), share((r, g) => g > 200)];
    return { name: glass.ariaLabel ?? glass.textContent, red, light };
  });
}

async function check(call, url, width, height, isTouch) {
  const { targetId } = await call("Target.createTarget", { url: "about:blank" });
  const { sessionId } = await call("Target.attachToTarget", { targetId, flatten: true });
  const send = (method, params) => call(method, params, sessionId);
  const run = async (job, argument) => {
    const expression = `(${job})(${JSON.stringify(argument)})`;
    const reply = await send("Runtime.evaluate", { expression, awaitPromise: true, returnByValue: true });
    if (reply.exceptionDetails) throw new Error(reply.result.description);
    return reply.result.value;
  };

  await send("Emulation.setDeviceMetricsOverride", { width, height, deviceScaleFactor: 2, mobile: isTouch });
  await send("Emulation.setTouchEmulationEnabled", { enabled: isTouch });
  await send("Emulation.setFocusEmulationEnabled", { enabled: true });
  await send("Page.navigate", { url });
  await run(freezeOverRed);
  const pieces = await run(measure, (await send("Page.captureScreenshot")).data);
  await call("Target.closeTarget", { targetId });

  // Even over the densest words, more than half of a warning shows.
  const isGood = pieces.length === (isTouch ? 9 : 6) && pieces.every(it => it.red > 0.5 && it.light > 0.002);
  if (!isGood) throw new Error(`at ${width} by ${height}: ${JSON.stringify(pieces, null, 1)}`);
}

async function main() {
  const profile = fs.mkdtempSync(path.join(os.tmpdir(), "glass-"));
  const { chromium, call } = startChromium(profile);
  const server = serveSite();
  const timer = setTimeout(() => chromium.kill(), 120_000);
  process.exitCode = 1;
  chromium.on("close", () => {
    clearTimeout(timer);
    server.close();
    fs.rmSync(profile, { recursive: true, force: true, maxRetries: 5 });
  });

  try {
    await once(server, "listening");
    const url = `http://127.0.0.1:${server.address().port}/`;
    for (const screen of [[568, 320, true], [320, 568, true], [568, 320, false]]) {
      await check(call, url, ...screen);
    }

    process.exitCode = 0;
  } catch (error) {
    console.error(error);
  }

  call("Browser.close");
}

main();
