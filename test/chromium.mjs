// Drives the built site in a Chromium whose canvases are accelerated. The page tests can't restart
// its graphics process, and this can.
import { spawn } from "node:child_process";
import { once } from "node:events";
import { mkdtemp, readFile, rm } from "node:fs/promises";
import { createServer } from "node:http";
import { tmpdir } from "node:os";
import { join } from "node:path";
import { setTimeout as sleep } from "node:timers/promises";

const flags = [
  "--headless",
  "--no-sandbox",
  "--remote-debugging-pipe",
  "--enable-gpu",
  "--ignore-gpu-blocklist",
  "--use-angle=swiftshader",
  "--enable-unsafe-swiftshader",
  "--disable-gpu-process-crash-limit",
  "--disable-background-networking",
  "--force-prefers-reduced-motion",
];

// This runs in the page. A frame is drawn only when a test asks for it, at the time that the test
// gives, so the picture holds still for as long as it likes.
function rigPage() {
  const nextFrame = requestAnimationFrame;
  const waiting = [];
  let now = 0;
  window.requestAnimationFrame = (draw) => waiting.push(draw);
  window.drawFrame = async (afterMs) => {
    await new Promise(nextFrame);
    now += afterMs;
    for (const draw of waiting.splice(0)) draw(now);
    await new Promise(nextFrame);
  };
  window.lost = new Set();
  addEventListener("contextlost", (event) => lost.add(event.target), true);
}

// This runs in the page too. It gives the page's words, and each canvas at a quarter of its width.
function readPage() {
  const colors = [...document.querySelectorAll("canvas")].flatMap((canvas) => {
    const [width, height] = [canvas.width >> 2, canvas.height >> 2];
    const pen = new OffscreenCanvas(width, height).getContext("2d", { willReadFrequently: true });
    pen.imageSmoothingQuality = "high";
    pen.drawImage(canvas, 0, 0, width, height);
    return [...pen.getImageData(0, 0, width, height).data];
  });
  return { words: document.body.innerText, colors };
}

// Given the very same strokes, Chromium doesn't always smooth their edges alike.
export function looksTheSame(one, other) {
  return (
    one.words === other.words &&
    one.colors.length === other.colors.length &&
    one.colors.every((level, i) => Math.abs(level - other.colors[i]) <= 16)
  );
}

async function serveSite() {
  const server = createServer(async (request, response) => {
    const file = request.url === "/" ? "index.html" : request.url;
    const body = await readFile(join(process.env.SITE, file)).catch(() => null);
    const type = file.endsWith(".js") ? "text/javascript" : "text/html";
    response.writeHead(body ? 200 : 404, { "content-type": type }).end(body);
  });
  await once(server.listen(0, "127.0.0.1"), "listening");
  return server;
}

// Returns a function that sends a command of DevTools', and gives its result.
function connect(chromium) {
  const [, , , commands, replies] = chromium.stdio;
  const waiting = new Map();
  let unread = "";
  replies.setEncoding("utf8").on("data", (text) => {
    const messages = (unread + text).split("\0");
    unread = messages.pop();
    for (const reply of messages.map((message) => JSON.parse(message))) waiting.get(reply.id)?.(reply);
  });
  return async (method, params = {}, sessionId) => {
    const id = waiting.size + 1;
    commands.write(JSON.stringify({ id, method, params, sessionId }) + "\0");
    const reply = await new Promise((resolve) => waiting.set(id, resolve));
    if (reply.error) throw new Error(`${method}: ${reply.error.message}`);
    return reply.result;
  };
}

async function openTab(send, address) {
  const { targetId } = await send("Target.createTarget", { url: "about:blank" });
  const { sessionId } = await send("Target.attachToTarget", { targetId, flatten: true });
  const call = (method, params) => send(method, params, sessionId);
  await call("Page.enable");
  await call("Emulation.setFocusEmulationEnabled", { enabled: true });
  await call("Page.addScriptToEvaluateOnNewDocument", { source: `(${rigPage})()` });

  const tab = {
    // Calls a function in the page.
    async run(code, ...values) {
      const expression = `(${code})(...${JSON.stringify(values)})`;
      const reply = await call("Runtime.evaluate", { expression, awaitPromise: true, returnByValue: true });
      if (reply.exceptionDetails) throw new Error(reply.exceptionDetails.exception.description);
      return reply.result.value;
    },
    async until(condition) {
      for (const end = Date.now() + 60_000; !(await tab.run(condition)); await sleep(20)) {
        if (Date.now() > end) throw new Error(`this never came true: ${condition}`);
      }
    },
    resize: (width, height) =>
      call("Emulation.setDeviceMetricsOverride", { width, height, deviceScaleFactor: 1, mobile: false }),
    async open(career, width, height) {
      await tab.resize(width, height);
      const source = `localStorage["cleaning-station"] = ${JSON.stringify(JSON.stringify({ career }))}`;
      const { identifier } = await call("Page.addScriptToEvaluateOnNewDocument", { source });
      await call("Page.navigate", { url: address });
      await tab.until(() => document.querySelector(".briefing") !== null);
      await call("Page.removeScriptToEvaluateOnNewDocument", { identifier });
    },
    click: (selector) => tab.run((selector) => document.querySelector(selector).click(), selector),
    slideTo: (moment) =>
      tab.run((moment) => {
        const slider = document.querySelector("[aria-label=Moment]");
        slider.value = moment;
        slider.dispatchEvent(new Event("input", { bubbles: true }));
      }, moment),
    text: (selector) => tab.run((selector) => document.querySelector(selector).textContent, selector),
    drawFrame: (afterMs = 0) => tab.run((afterMs) => drawFrame(afterMs), afterMs),
    async picture() {
      await tab.drawFrame();
      return tab.run(readPage);
    },
    // This waits until every canvas on the screen is lost, so a test can't pass without a reset.
    async crashGraphics() {
      await tab.run(() => lost.clear());
      await send("Browser.crashGpuProcess");
      await tab.until(() => [...document.querySelectorAll("canvas")].every((it) => lost.has(it)));
    },
    async pictureOnceGraphicsAreBack() {
      await tab.until(() =>
        [...document.querySelectorAll("canvas")].every((it) => !it.getContext("2d").isContextLost()),
      );
      await sleep(1000);
      return tab.picture();
    },
  };
  return tab;
}

// A game of seed 7 after this many days at the Coral Head. Each day has two deeds.
export function game(days) {
  const deeds = [1, 2, 3, 4, 5].slice(0, days).flatMap((day) => [
    { day, deed: "cleaned", client: "gus" },
    { day, deed: "rushed", client: "pia" },
  ]);
  const scene = {
    place: { x: 640, y: 400 },
    onlookers: [{ fish: "dot", eye: { x: 200, y: 200 } }],
    covers: [{ center: { x: 950, y: 520 }, radius: 46 }],
  };
  const incidents = deeds.map((deed) => ({ ...deed, ...scene }));
  return { seed: 7, days, belly: { crumbs: 315000 }, chronicle: { incidents, visits: [] } };
}

// A failure doesn't stop the script, which goes on to its other checks.
export function check(what, isSo) {
  console.log(`${isSo ? "ok" : "FAILED"}: ${what}`);
  if (!isSo) process.exitCode = 1;
}

export async function withTab(use) {
  const server = await serveSite();
  const profile = await mkdtemp(join(tmpdir(), "cleaning-station-"));
  const program = process.env.CHROME_PATH ?? process.env.CHROME ?? "chromium";
  const stdio = ["ignore", "ignore", "ignore", "pipe", "pipe"];
  const chromium = spawn(program, [...flags, `--user-data-dir=${profile}`], { stdio, timeout: 300_000 });
  const exited = once(chromium, "exit");
  try {
    await use(await openTab(connect(chromium), `http://127.0.0.1:${server.address().port}/`));
  } finally {
    chromium.kill();
    await exited;
    server.close();
    await rm(profile, { recursive: true, force: true, maxRetries: 10 });
  }
}
