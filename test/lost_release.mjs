#!/usr/bin/env node
// The page may never hear a button being let go, as when a context menu or another window takes
// the mouse. A page test can't leave a release out, so this does it in Chromium.
import { closeChromium, openPage } from "./helpers/chromium.mjs";

try {
  const { tell, evaluate } = await openPage(1280, 800);
  const mouse = (type, x, y, button, buttons) =>
    tell("Input.dispatchMouseEvent", { type, x, y, button, buttons, clickCount: 1 });

  await mouse("mousePressed", 100, 600, "left", 1);
  await mouse("mouseMoved", 300, 600, "left", 1);
  await mouse("mouseMoved", 900, 600, "none", 0);
  await mouse("mousePressed", 900, 600, "left", 1);
  await mouse("mouseReleased", 900, 600, "left", 0);

  const totals = await evaluate(`document.querySelector("#totals").innerText`);
  if (totals !== "6 feathers · 2,024 barbs") {
    console.error(`A short stroke whose release was lost left ${totals}.`);
    process.exitCode = 1;
  }
} finally {
  await closeChromium();
}
