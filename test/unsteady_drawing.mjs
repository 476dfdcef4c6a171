#!/usr/bin/env node
// A shake grows no feather, and a trembling rest softens none. A page test has no pen, and its finger
// makes eight moves at once.
import { report } from "./helpers/checks.mjs";
import { closeChromium } from "./helpers/chromium.mjs";
import { flicker, straight } from "./helpers/hand.mjs";
import { openStudio, windows } from "./helpers/studio.mjs";

const cases = [
  { device: "phone", drawnWith: "touch", base: [200, 650], tip: [200, 500], shakes: [10, 16, 20], trembles: [[1, 10]] },
  { device: "laptop", drawnWith: "pen", base: [100, 600], tip: [100, 200], shakes: [20, 30, 32], trembles: [[2, 20], [3, 60]] },
];

try {
  for (const { device, drawnWith, base, tip, shakes, trembles } of cases) {
    const studio = await openStudio(windows[device], { hasTouch: true });
    const { evaluate, close, touch, stroke, click, canUndo, text } = studio;
    const pointer = studio[drawnWith];
    const expect = (found, wanted, what) => found.match(wanted) || report(`On a ${device}, ${what} gives ${found}.`);
    const quick = straight(base, tip, 10, 0.25);

    await stroke(pointer, base, quick);
    const withSixth = await text("#totals");
    await click("Undo");
    const spot = [base[0], 620];
    for (const width of shakes) {
      await stroke(touch, spot, flicker(spot, width, 20, 1.6));
      expect(await text("#totals"), "^5 feathers · 1,824 barbs$", `a shake of ${width}`);
      if (await canUndo()) report(`On a ${device}, a shake of ${width} leaves an Undo step.`);
    }

    await click("Redo");
    expect(withSixth, "^6 feathers", "a quick stroke");
    expect(await text("#totals"), `^${withSixth}$`, "Redo after a shake");
    await click("Undo");

    if (device === "phone") {
      await stroke(pointer, spot, straight(spot, [200, 580], 8, 0.2));
      expect(await text("#counts"), "^200 barbs", "a stroke of 40 pixels");
      await click("Undo");
    }

    for (const [width, count] of trembles) {
      for (const before of [0, 5, 10]) {
        const what = `a tremble of ${width} after ${before} moves`;
        await stroke(pointer, base, quick.toSpliced(before, 0, ...flicker(quick[before - 1] ?? base, width, count, 1)));
        expect(await text("aside"), "^Sleek quill.* 0 gaps", what);
        await click("Fan");
        expect(await evaluate(`document.querySelector("[aria-label=Front] .feather").ariaLabel`), "Flamingo sleek quill", what);
        for (const name of ["Feathers", "Undo"]) await click(name);
      }
    }

    for (const seconds of [2, 6, 15]) {
      await stroke(pointer, base, straight(base, tip, 30, seconds));
      expect(`${await text("#totals")}, ${await text("aside h2")}`, "^6 feathers.*Ostrich plume$", `a creep of ${seconds} seconds`);
      await click("Undo");
    }

    await close();
  }
} finally {
  await closeChromium();
}
