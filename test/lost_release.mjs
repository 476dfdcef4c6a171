#!/usr/bin/env node
// The page may never hear a button being let go, as when a context menu or another window takes
// the mouse. A page test can't leave a release out, so this does it in Chromium.
import { report } from "./helpers/checks.mjs";
import { closeChromium } from "./helpers/chromium.mjs";
import { along, run } from "./helpers/hand.mjs";
import { openStudio, windows } from "./helpers/studio.mjs";

const { mouse, pressKey, saved } = await openStudio(windows.laptop);
const undo = () => pressKey("z", process.platform === "darwin" ? 4 : 2);

// These run down the sample peacock feather, over the other samples, and onto the bare table.
const drag = [[570, 200], [580, 300], [600, 400]];
const wander = [[700, 350], [900, 400], [300, 400]];
const bare = [40, 600];

const release = (line) => run(along(mouse, line));
const hold = (line) => run(along(mouse, line).slice(0, -1));

// The design that's saved after these steps and a click on the bare table, which are then undone.
async function outcome(steps) {
  await steps();
  await release([bare]);
  const design = await saved();
  await undo();
  return design;
}

try {
  // Nothing is saved until there has been a change.
  await outcome(() => release(drag));
  const samples = await saved();

  const keys = { Draw: "d", Preen: "p", Split: "s", Bend: "b", Move: "m", Copy: "c", Pluck: "x" };
  for (const [tool, key] of Object.entries(keys)) {
    await pressKey(key);
    for (const [gesture, line] of Object.entries({ drag, press: drag.slice(0, 1) })) {
      const wanted = await outcome(() => release(line));
      if (line === drag && wanted === samples) report(`The drag with ${tool} changes nothing.`);
      for (const [next, points] of Object.entries({ hover: wander, click: [] })) {
        const found = await outcome(async () => {
          await hold(line);
          for (const point of points) await mouse.hover(point);
        });
        if (found !== wanted) report(`A ${gesture} with ${tool} ends wrongly if a ${next} comes in place of its release.`);
      }
    }
  }
} finally {
  await closeChromium();
}
