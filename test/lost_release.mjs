#!/usr/bin/env node
// The page may never hear a button being let go, as when a context menu or another window takes
// the mouse. A page test can't leave a release out, so this does it in Chromium.
import { closeChromium, openPage } from "./helpers/chromium.mjs";

const { tell, evaluate } = await openPage(1280, 800);

// A stroke's pace shapes its feather, so each event has a set time.
let timestamp = Math.floor(Date.now() / 1000);
function mouse(type, [x, y], isDown) {
  const button = type === "mouseMoved" && !isDown ? "none" : "left";
  timestamp += 0.02;
  return tell("Input.dispatchMouseEvent", { type, x, y, button, buttons: isDown ? 1 : 0, clickCount: 1, timestamp });
}

async function press(key, modifiers = 0) {
  for (const type of ["keyDown", "keyUp"]) await tell("Input.dispatchKeyEvent", { type, key, modifiers });
}

const undo = () => press("z", process.platform === "darwin" ? 4 : 2);
const saved = () => evaluate(`localStorage.getItem("design")`);

// These run down the sample peacock feather, over the other samples, and onto the bare table.
const drag = [[570, 200], [580, 300], [600, 400]];
const wander = [[700, 350], [900, 400], [300, 400]];
const bare = [40, 600];

async function hold(line) {
  await mouse("mousePressed", line[0], true);
  for (const point of line.slice(1)) await mouse("mouseMoved", point, true);
}

// The design that's saved after these steps and a click on the bare table, which are then undone.
async function outcome(steps) {
  await steps();
  await mouse("mousePressed", bare, true);
  await mouse("mouseReleased", bare, false);
  const design = await saved();
  await undo();
  return design;
}

function report(problem) {
  console.error(problem);
  process.exitCode = 1;
}

const release = (line) => hold(line).then(() => mouse("mouseReleased", line.at(-1), false));

try {
  // Nothing is saved until there has been a change.
  await evaluate(`new Promise((resolve) => requestAnimationFrame(() => requestAnimationFrame(resolve)))`);
  await outcome(() => release(drag));
  const samples = await saved();

  const keys = { Draw: "d", Preen: "p", Split: "s", Bend: "b", Move: "m", Copy: "c", Pluck: "x" };
  for (const [tool, key] of Object.entries(keys)) {
    await press(key);
    for (const [gesture, line] of Object.entries({ drag, press: drag.slice(0, 1) })) {
      const wanted = await outcome(() => release(line));
      if (line === drag && wanted === samples) report(`The drag with ${tool} changes nothing.`);
      for (const [next, points] of Object.entries({ hover: wander, click: [] })) {
        const found = await outcome(async () => {
          await hold(line);
          for (const point of points) await mouse("mouseMoved", point, false);
        });
        if (found !== wanted) report(`A ${gesture} with ${tool} ends wrongly if a ${next} comes in place of its release.`);
      }
    }
  }
} finally {
  await closeChromium();
}
