#!/usr/bin/env node
// Checks the built site's focus rings in Chromium, since a page test can't read an outline.
import { spawn } from "node:child_process";
import { once } from "node:events";
import { mkdtemp, readFile, rm } from "node:fs/promises";
import { createServer } from "node:http";
import { tmpdir } from "node:os";
import { extname, join } from "node:path";
import { setTimeout as sleep } from "node:timers/promises";

const types = { ".html": "text/html", ".js": "text/javascript", ".css": "text/css" };
const server = createServer(async (request, response) => {
  const file = join(process.env.SITE, request.url === "/" ? "index.html" : request.url);
  const body = await readFile(file).catch(() => null);
  response.writeHead(body ? 200 : 404, { "content-type": types[extname(file)] ?? "" }).end(body);
}).listen(0, "127.0.0.1");

const profile = await mkdtemp(join(tmpdir(), "focus-rings-"));
const flags = ["--headless", "--remote-debugging-pipe", `--user-data-dir=${profile}`];
if (process.env.STET_NO_BROWSER_SANDBOX) flags.push("--no-sandbox");
const chromium = spawn(process.env.CHROME_PATH ?? "chromium", flags, {
  stdio: ["ignore", "ignore", "ignore", "pipe", "pipe"],
  timeout: 300_000,
});
const closed = once(chromium, "close").then(() => server.close());

// The DevTools protocol ends each message with a zero byte.
const callers = [];
let unread = "";
chromium.stdio[4].setEncoding("utf8").on("data", (text) => {
  const messages = (unread + text).split("\0");
  unread = messages.pop();
  for (const reply of messages.map((message) => JSON.parse(message))) callers[reply.id]?.(reply);
});

async function send(method, params, sessionId) {
  chromium.stdio[3].write(JSON.stringify({ id: callers.length, method, params, sessionId }) + "\0");
  const reply = await new Promise((resolve) => callers.push(resolve));
  if (reply.error || reply.result.exceptionDetails) throw new Error(JSON.stringify(reply));
  return reply.result;
}

// This runs in the page. It says what has the focus, whether its ring shows, and what that crosses.
function readFocus() {
  const overlap = (a, b) => a.left < b.right && b.left < a.right && a.top < b.bottom && b.top < a.bottom;
  const element = document.activeElement;
  for (const animation of element.getAnimations()) animation.finish();
  const style = getComputedStyle(element);
  const width = parseFloat(style.outlineWidth);
  const margin = width + parseFloat(style.outlineOffset);
  const box = element.getBoundingClientRect();
  const ring = new DOMRect(box.x - margin, box.y - margin, box.width + 2 * margin, box.height + 2 * margin);
  const sides = style.outlineStyle === "none" || width === 0 ? [] : [
    new DOMRect(ring.left, ring.top, ring.width, width),
    new DOMRect(ring.left, ring.bottom - width, ring.width, width),
    new DOMRect(ring.left, ring.top, width, ring.height),
    new DOMRect(ring.right - width, ring.top, width, ring.height),
  ];

  const crossed = [];
  const texts = document.createTreeWalker(document.body, NodeFilter.SHOW_TEXT);
  while (texts.nextNode()) {
    const range = new Range();
    range.selectNode(texts.currentNode);
    const lines = [...range.getClientRects()];
    if (lines.some((line) => sides.some((side) => overlap(line, side)))) crossed.push(range.toString());
  }

  return {
    name: element.ariaLabel ?? element.role ?? element.innerText.split("\n")[0],
    isOnPage: element !== document.body,
    isShown: sides.some((side) => overlap(side, new DOMRect(0, 0, innerWidth, innerHeight))),
    crossed,
  };
}

async function check(width, height) {
  const { targetId } = await send("Target.createTarget", { url: "about:blank" });
  const { sessionId } = await send("Target.attachToTarget", { targetId, flatten: true });
  const tell = (method, params) => send(method, params, sessionId);
  const evaluate = async (expression) =>
    (await tell("Runtime.evaluate", { expression, returnByValue: true })).result.value;

  function report(problem) {
    console.error(`At ${width} by ${height}, ${problem}.`);
    process.exitCode = 1;
  }

  async function press(key) {
    for (const type of ["keyDown", "keyUp"]) await tell("Input.dispatchKeyEvent", { type, key });
    return evaluate(`(${readFocus})()`);
  }

  async function stroke() {
    for (const [type, x] of [["mousePressed", 100], ["mouseMoved", 250], ["mouseReleased", 250]]) {
      await tell("Input.dispatchMouseEvent", { type, x, y: height / 2, button: "left", clickCount: 1 });
    }
  }

  await tell("Emulation.setDeviceMetricsOverride", { width, height, deviceScaleFactor: 1, mobile: false });
  await tell("Emulation.setFocusEmulationEnabled", { enabled: true });
  await tell("Emulation.setEmulatedMedia", { features: [{ name: "prefers-reduced-motion", value: "reduce" }] });
  await tell("Page.navigate", { url: `http://127.0.0.1:${server.address().port}/` });
  for (let tries = 0; await evaluate(`!document.querySelector("canvas")`); tries++) {
    if (tries === 600) throw new Error("The page didn't load.");
    await sleep(100);
  }

  for (const shortcut of ["p", "f"]) {
    await stroke();
    if ((await press(shortcut)).isShown) report(`a ring shows after a stroke and then "${shortcut}"`);

    // This is enough presses to go right round the page.
    const stops = new Map();
    for (let i = 0; i < 25; i++) {
      const focus = await press("Tab");
      if (focus.isOnPage) stops.set(focus.name, focus);
    }

    if (!stops.has("tabpanel")) report("Tab never reaches the table");
    for (const { name, isShown, crossed } of stops.values()) {
      if (!isShown) report(`"${name}" doesn't show that it has the focus`);
      for (const text of crossed) report(`the ring of "${name}" crosses "${text}"`);
    }
  }

  await send("Target.closeTarget", { targetId });
}

try {
  for (const [width, height] of [[1280, 800], [360, 700], [740, 360]]) await check(width, height);
} finally {
  await send("Browser.close");
  await closed;
  await rm(profile, { recursive: true, maxRetries: 5 });
}
