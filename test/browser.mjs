// Opens the built site in Chromium, and takes pictures of it. Stet's page tests can read a pixel
// only from a canvas, and the house is an SVG.
import { spawn } from "node:child_process";
import { once } from "node:events";
import { mkdtemp, readFile, rm } from "node:fs/promises";
import { createServer } from "node:http";
import { tmpdir } from "node:os";
import { extname, join } from "node:path";
import { readPng } from "./png.mjs";

// Pictures have this many pixels for each CSS pixel, as a phone's screen does.
export const density = 3;

const timeLimitMs = 300_000;
const types = { ".html": "text/html", ".css": "text/css", ".js": "text/javascript" };

export async function withPage(use) {
  const server = await serve(process.env.SITE);
  const profile = await mkdtemp(join(tmpdir(), "hang-the-score-"));
  const flags = ["--headless", "--remote-debugging-pipe", "--disable-background-networking"];
  if (process.env.STET_NO_BROWSER_SANDBOX === "1") flags.push("--no-sandbox");
  const program = process.env.CHROME_PATH ?? "chromium";
  const chromium = spawn(program, [...flags, "--hide-scrollbars", `--user-data-dir=${profile}`], {
    stdio: ["ignore", "ignore", "ignore", "pipe", "pipe"],
    timeout: timeLimitMs,
  });
  const ended = once(chromium, "exit");

  try {
    const address = `http://127.0.0.1:${server.address().port}/`;
    await Promise.race([
      openPage(connect(chromium), address).then(use),
      ended.then(() => Promise.reject(new Error("Chromium stopped early"))),
    ]);
  } finally {
    chromium.kill();
    server.close();
    await ended.finally(() => rm(profile, { recursive: true, maxRetries: 10 }));
  }
}

async function serve(folder) {
  const server = createServer(async (request, response) => {
    const file = join(folder, join("/", request.url === "/" ? "index.html" : request.url));
    const body = await readFile(file).catch(() => null);
    const type = types[extname(file)] ?? "application/octet-stream";
    response.writeHead(body ? 200 : 404, { "content-type": type }).end(body);
  });
  await once(server.listen(0, "127.0.0.1"), "listening");
  return server;
}

// Each DevTools message is JSON, with a zero byte after it.
function connect(chromium) {
  const waiting = new Map();
  const next = (idOrEvent) => new Promise((resolve) => waiting.set(idOrEvent, resolve));
  let unread = "";
  let lastId = 0;

  chromium.stdio[4].setEncoding("utf8").on("data", (text) => {
    const messages = (unread + text).split("\0");
    unread = messages.pop();
    for (const message of messages.map((json) => JSON.parse(json))) {
      waiting.get(message.id ?? message.method)?.(message);
    }
  });

  async function send(method, params, sessionId) {
    const id = ++lastId;
    chromium.stdio[3].write(JSON.stringify({ id, method, params, sessionId }) + "\0");
    const { result, error } = await next(id);
    const failure = error?.message ?? result.exceptionDetails?.exception.description;
    if (failure) throw new Error(`${method}: ${failure}`);
    return result;
  }

  return { send, next };
}

async function openPage(browser, address) {
  const { targetId } = await browser.send("Target.createTarget", { url: "about:blank" });
  const { sessionId } = await browser.send("Target.attachToTarget", { targetId, flatten: true });
  const send = (method, params) => browser.send(method, params, sessionId);

  const load = () =>
    Promise.all([browser.next("Page.loadEventFired"), send("Page.navigate", { url: address })]);

  function resize(width, height) {
    const screen = { width, height, deviceScaleFactor: density, mobile: false };
    return send("Emulation.setDeviceMetricsOverride", screen);
  }

  // Runs a function in the page.
  async function run(code, ...values) {
    const expression = `(${code})(...${JSON.stringify(values)})`;
    const call = { expression, awaitPromise: true, returnByValue: true };
    return (await send("Runtime.evaluate", call)).result.value;
  }

  // What the window shows where this element is, with anything that lies over it.
  async function look(selector) {
    const clip = { ...(await run(placeOnceStill, selector)), scale: 1 };
    const { data } = await send("Page.captureScreenshot", { clip, optimizeForSpeed: true });
    return readPng(Buffer.from(data, "base64"));
  }

  await send("Page.enable");
  await load();
  return { load, resize, run, look };
}

async function placeOnceStill(selector) {
  for (let frames = 0; !document.querySelector(selector); frames++) {
    if (frames === 600) throw new Error(`nothing matches ${selector}`);
    await new Promise(requestAnimationFrame);
  }

  for (const animation of document.getAnimations()) animation.finish();
  const element = document.querySelector(selector);
  element.scrollIntoView({ block: "center", behavior: "instant" });
  const { x, y, width, height } = element.getBoundingClientRect();
  return { x: x + scrollX, y: y + scrollY, width, height };
}
