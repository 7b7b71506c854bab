// Opens the built site in Chromium, for a script that needs more than a page test can give it.
import { spawn } from "node:child_process";
import { once } from "node:events";
import { mkdtemp, readFile, rm } from "node:fs/promises";
import { createServer } from "node:http";
import { tmpdir } from "node:os";
import { extname, join } from "node:path";
import * as pageHelpers from "./page.mjs";

const types = { ".html": "text/html", ".js": "text/javascript", ".css": "text/css" };

// Runs the options' `prepare` in the page before its own code and `play` once it has loaded, and
// returns what `play` does. Both are sent as text, so of the script's names they can use only those
// from page.mjs, and the functions that are listed as `helpers`. A `phone` gives the width of its
// screen, and may give the `fontSize` that its browser is set to.
export const runInPage = (address, options) => withProfile((visit) => visit(address, options));

// Gives `use` a function like runInPage, whose visits share what the browser has on its disk.
export async function withProfile(use) {
  const server = await serve(process.env.SITE);
  const profile = await mkdtemp(join(tmpdir(), "chromium-"));
  const origin = `http://127.0.0.1:${server.address().port}`;
  try {
    return await use((address, options) => visit(profile, origin + address, options));
  } finally {
    server.close();
    await rm(profile, { recursive: true, force: true, maxRetries: 10 });
  }
}

// A visit ends as a crash would, with all of the browser's processes killed.
async function visit(profile, url, { prepare = () => {}, play, helpers = [], phone }) {
  const browser = launch(profile);
  const ended = once(browser, "close");
  const deadline = setTimeout(() => browser.kill("SIGKILL"), 120_000);
  try {
    const { send, next } = connect(browser);
    const { targetId } = await send("Target.createTarget", { url: "about:blank" });
    const { sessionId } = await send("Target.attachToTarget", { targetId, flatten: true });
    const tell = (method, params) => send(method, params, sessionId);
    await tell("Page.enable");
    const screen = { width: phone?.width, height: 700, deviceScaleFactor: 1, mobile: true };
    if (phone) await tell("Emulation.setDeviceMetricsOverride", screen);
    if (phone?.fontSize) await tell("Page.setFontSizes", { fontSizes: { standard: phone.fontSize } });
    const source = [...Object.values(pageHelpers), ...helpers, `(${prepare})()`].join(";\n");
    await tell("Page.addScriptToEvaluateOnNewDocument", { source });
    await Promise.all([next("Page.loadEventFired"), tell("Page.navigate", { url })]);
    const { result, exceptionDetails } = await tell("Runtime.evaluate", {
      expression: `(${play})()`,
      awaitPromise: true,
      returnByValue: true,
    });
    if (exceptionDetails) throw new Error(result.description);
    return result.value;
  } finally {
    const isRunning = browser.exitCode === null && browser.signalCode === null;
    if (isRunning) process.kill(-browser.pid, "SIGKILL");
    await ended;
    clearTimeout(deadline);
  }
}

async function serve(folder) {
  const server = createServer(async (request, response) => {
    const { pathname } = new URL(request.url, "http://site");
    const name = pathname === "/" ? "index.html" : pathname;
    const body = await readFile(join(folder, name)).catch(() => null);
    const type = types[extname(name)] ?? "application/octet-stream";
    response.writeHead(body ? 200 : 404, { "content-type": type }).end(body);
  });
  await once(server.listen(0, "127.0.0.1"), "listening");
  return server;
}

function launch(profile) {
  const flags = ["--headless", "--remote-debugging-pipe", "--disable-background-networking"];
  if (process.env.STET_NO_BROWSER_SANDBOX === "1") flags.push("--no-sandbox");
  const program = process.env.CHROME_PATH ?? process.env.CHROME ?? "chromium";
  return spawn(program, [...flags, `--user-data-dir=${profile}`], {
    detached: true,
    env: { ...process.env, TMPDIR: profile },
    stdio: ["ignore", "ignore", "ignore", "pipe", "pipe"],
  });
}

// Speaks the DevTools protocol, in which each message is JSON that ends with a zero byte.
function connect(browser) {
  const waiting = new Map();
  let unfinished = "";
  browser.stdio[4].setEncoding("utf8").on("data", (text) => {
    const messages = text.split("\0");
    messages[0] = unfinished + messages[0];
    unfinished = messages.pop();
    for (const { id, method, result, error } of messages.map((message) => JSON.parse(message))) {
      if (error) waiting.get(id)?.reject(new Error(error.message));
      else waiting.get(id ?? method)?.resolve(result);
    }
  });
  browser.on("close", () => {
    for (const { reject } of waiting.values()) reject(new Error("Chromium ended early"));
  });

  // Waits for the reply with this id, or the event with this name.
  const next = (key) => new Promise((resolve, reject) => waiting.set(key, { resolve, reject }));
  const send = (method, params = {}, sessionId) => {
    const id = waiting.size + 1;
    browser.stdio[3].write(`${JSON.stringify({ id, method, params, sessionId })}\0`);
    return next(id);
  };
  return { send, next };
}
