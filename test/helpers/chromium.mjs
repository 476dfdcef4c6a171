// Serves the built site, and drives Chromium for the checks that a page test can't make.
import { spawn } from "node:child_process";
import { once } from "node:events";
import { mkdtemp, readFile, rm } from "node:fs/promises";
import { createServer } from "node:http";
import { tmpdir } from "node:os";
import { basename, extname, join } from "node:path";
import { setTimeout as sleep } from "node:timers/promises";

const types = { ".html": "text/html", ".js": "text/javascript", ".css": "text/css" };
const server = createServer(async (request, response) => {
  const file = join(process.env.SITE, request.url === "/" ? "index.html" : request.url);
  const body = await readFile(file).catch(() => null);
  response.writeHead(body ? 200 : 404, { "content-type": types[extname(file)] ?? "" }).end(body);
}).listen(0, "127.0.0.1");

const profile = await mkdtemp(join(tmpdir(), `plume-${basename(process.argv[1], ".mjs")}-`));
const flags = ["--headless", "--remote-debugging-pipe", `--user-data-dir=${profile}`];
if (process.env.STET_NO_BROWSER_SANDBOX) flags.push("--no-sandbox");
const chromium = spawn(process.env.CHROME_PATH ?? "chromium", flags, {
  stdio: ["ignore", "ignore", "ignore", "pipe", "pipe"],
  timeout: 300_000,
});
const closed = once(chromium, "close").then(() => server.close());

// The DevTools protocol ends each message with a zero byte.
const callers = [];
let unread = "";
chromium.stdio[4].setEncoding("utf8").on("data", (text) => {
  const messages = (unread + text).split("\0");
  unread = messages.pop();
  for (const reply of messages.map((message) => JSON.parse(message))) callers[reply.id]?.(reply);
});

async function send(method, params, sessionId) {
  chromium.stdio[3].write(JSON.stringify({ id: callers.length, method, params, sessionId }) + "\0");
  const reply = await new Promise((resolve) => callers.push(resolve));
  if (reply.error || reply.result.exceptionDetails) throw new Error(JSON.stringify(reply));
  return reply.result;
}

// Opens the site in a window of its own, with nothing saved and with less motion.
export async function openPage(width, height) {
  const { browserContextId } = await send("Target.createBrowserContext");
  const { targetId } = await send("Target.createTarget", { url: "about:blank", browserContextId });
  const { sessionId } = await send("Target.attachToTarget", { targetId, flatten: true });
  const tell = (method, params) => send(method, params, sessionId);
  const evaluate = async (expression) =>
    (await tell("Runtime.evaluate", { expression, returnByValue: true, awaitPromise: true })).result.value;

  await tell("Emulation.setDeviceMetricsOverride", { width, height, deviceScaleFactor: 1, mobile: false });
  await tell("Emulation.setFocusEmulationEnabled", { enabled: true });
  await tell("Emulation.setEmulatedMedia", { features: [{ name: "prefers-reduced-motion", value: "reduce" }] });

  async function load() {
    await tell("Page.navigate", { url: `http://127.0.0.1:${server.address().port}/` });
    for (let tries = 0; await evaluate(`!document.querySelector("canvas")`); tries++) {
      if (tries === 600) throw new Error("The page didn't load.");
      await sleep(100);
    }
  }

  await load();
  return { tell, evaluate, reload: load, close: () => send("Target.closeTarget", { targetId }) };
}

export async function closeChromium() {
  await send("Browser.close");
  await closed;
  await rm(profile, { recursive: true, maxRetries: 5 });
}
