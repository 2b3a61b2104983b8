// Drives the built site in Chromium, for the scripts that need what a page test doesn't have.
const { spawn, spawnSync } = require("node:child_process");
const { once } = require("node:events");
const fs = require("node:fs");
const http = require("node:http");
const os = require("node:os");
const path = require("node:path");

const { SITE, CHROME, CHROME_PATH } = process.env;
const types = { ".html": "text/html", ".js": "text/javascript", ".css": "text/css" };
const timeLimit = 300_000;

const browsers = new Set();
let folder, origin;

// "/elsewhere" stands for the page that a player came from.
function serveSite() {
  return http.createServer((request, response) => {
    if (request.url === "/elsewhere") return response.writeHead(200, { "content-type": "text/html" }).end("Elsewhere");
    const file = path.join(SITE, request.url === "/" ? "index.html" : request.url);
    if (!fs.existsSync(file)) return response.writeHead(404).end();
    response.writeHead(200, { "content-type": types[path.extname(file)] ?? "text/plain" });
    response.end(fs.readFileSync(file));
  }).listen(0, "127.0.0.1");
}

function newProfile() {
  return fs.mkdtempSync(path.join(folder, "profile-"));
}

// Chromium gets a process group of its own, so that `kill` ends all of its processes and no others.
function startBrowser(profile = newProfile()) {
  const names = [CHROME, CHROME_PATH, "chromium", "chromium-browser", "google-chrome"];
  const program = names.find(name => name && !spawnSync(name, ["--version"]).error);
  if (!program) throw new Error("this needs Chromium, on PATH or in CHROME_PATH");
  const flags = ["--headless", "--remote-debugging-pipe", `--user-data-dir=${profile}`];
  if (process.getuid?.() === 0) flags.push("--no-sandbox");
  const chromium = spawn(program, flags, {
    detached: true,
    env: { ...process.env, TMPDIR: folder },
    stdio: ["ignore", "ignore", "ignore", "pipe", "pipe"],
  });

  const closed = once(chromium, "close");

  const waiting = [];
  let unread = "";
  chromium.stdio[4].setEncoding("utf8").on("data", text => {
    const messages = (unread + text).split("\0");
    unread = messages.pop();
    for (const reply of messages.map(message => JSON.parse(message))) waiting[reply.id]?.(reply);
  });

  const call = (method, params, sessionId) => new Promise((resolve, reject) => {
    const id = waiting.push(({ error, result }) => error ? reject(new Error(error.message)) : resolve(result)) - 1;
    chromium.stdio[3].write(JSON.stringify({ id, method, params, sessionId }) + "\0");
  });

  const browser = {
    openTab: screen => openTab(call, screen),
    async close() {
      call("Browser.close");
      await closed;
      browsers.delete(browser);
    },
    async kill() {
      browsers.delete(browser);
      process.kill(-chromium.pid, "SIGKILL");
      await closed;
    },
  };

  browsers.add(browser);
  return browser;
}

async function openTab(call, { width = 800, height = 600, isTouch = false, density = 1 } = {}) {
  const { targetId } = await call("Target.createTarget", { url: "about:blank" });
  const { sessionId } = await call("Target.attachToTarget", { targetId, flatten: true });

  // Calls the DevTools protocol.
  const send = (method, params) => call(method, params, sessionId);

  // Runs a function in the page.
  const run = async (job, argument) => {
    const expression = `(${job})(${JSON.stringify(argument)})`;
    const reply = await send("Runtime.evaluate", { expression, awaitPromise: true, returnByValue: true });
    if (reply.exceptionDetails) throw new Error(reply.result.description);
    return reply.result.value;
  };

  await send("Page.enable");
  await send("Emulation.setDeviceMetricsOverride", { width, height, deviceScaleFactor: density, mobile: isTouch });
  await send("Emulation.setTouchEmulationEnabled", { enabled: isTouch });
  await send("Emulation.setFocusEmulationEnabled", { enabled: true });
  return {
    send,
    run,
    visit: address => send("Page.navigate", { url: origin + address }),
    close: () => call("Target.closeTarget", { targetId }),
  };
}

// Serves the site while `checks` runs, and leaves no browser or file behind.
async function runScript(checks) {
  folder = fs.mkdtempSync(path.join(os.tmpdir(), "sponge-"));
  const server = serveSite();
  const tooLate = new Promise((_, reject) => setTimeout(reject, timeLimit, new Error("out of time")));
  try {
    await once(server, "listening");
    origin = `http://127.0.0.1:${server.address().port}`;
    await Promise.race([checks(), tooLate]);
  } catch (error) {
    console.error(error);
    process.exitCode = 1;
  }

  await Promise.allSettled([...browsers].map(browser => browser.kill()));
  fs.rmSync(folder, { recursive: true, force: true, maxRetries: 5 });
  process.exit();
}

module.exports = { newProfile, runScript, startBrowser };
