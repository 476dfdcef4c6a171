#!/usr/bin/env node
// A finger that slips back a little as it preens ruffles nothing, and one that slips further does.
import { report } from "./helpers/checks.mjs";
import { closeChromium } from "./helpers/chromium.mjs";
import { straight } from "./helpers/hand.mjs";
import { openStudio, windows } from "./helpers/studio.mjs";

// These run up the peacock.
const lines = { phone: [[175, 492], [168, 351]], laptop: [[585, 560], [568, 240]] };

try {
  for (const [device, [base, tip]] of Object.entries(lines)) {
    const { evaluate, close, touch, stroke, click, canUndo, text } = await openStudio(windows[device], { hasTouch: true });
    const peacock = () =>
      evaluate(`JSON.parse(localStorage.getItem("design")).feathers.find((feather) => feather.dye === "peacock")`);
    const preen = (slip) =>
      stroke(touch, base, [...straight(base, tip, 20, 0.5), ...straight(tip, [tip[0], tip[1] + slip], slip, 0.1)]);

    await click("Preen");
    for (const slip of [3, 7, 8]) {
      await preen(slip);
      const counts = await text("#counts");
      const isRuffled = await evaluate(`!!document.querySelector(".ruffled")`);
      if (counts !== "406 barbs · 61 clumps · 0 gaps" || isRuffled || (await canUndo())) {
        report(`On a ${device}, a slip of ${slip} leaves ${counts}.`);
      }

      await click("Undo");
    }

    for (const slip of [20, 30]) {
      await preen(slip);
      const vane = (await canUndo()) && (await peacock()).left;
      if (!vane || !vane.is_ruffled.includes(true) || !vane.joints.includes("gap")) {
        report(`On a ${device}, a slip of ${slip} doesn't ruffle.`);
      }

      await click("Undo");
    }

    await close();
  }
} finally {
  await closeChromium();
}
