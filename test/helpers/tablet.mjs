// The page on a tablet of 1280 by 800, with a pen and touches. A page test has no pen.
import { openPage } from "./chromium.mjs";

export function report(problem) {
  console.error(problem);
  process.exitCode = 1;
}

// Places on the samples, and beside them.
export const plume = [850, 540];
export const eye = [574, 200];
export const bare = [60, 400];

export async function openTablet() {
  const { tell, evaluate, close } = await openPage(1280, 800);
  await tell("Emulation.setTouchEmulationEnabled", { enabled: true, maxTouchPoints: 5 });
  const frames = () =>
    evaluate(`new Promise((resolve) => requestAnimationFrame(() => requestAnimationFrame(resolve)))`);

  // A stroke's pace shapes its feather, so the pen keeps its own time, whatever the touches do.
  let timestamp = Math.floor(Date.now() / 1000);
  function stylus(type, [x, y], buttons) {
    const button = type === "mouseMoved" && !buttons ? "none" : "left";
    timestamp += 0.015625;
    return tell("Input.dispatchMouseEvent", { type, x, y, button, buttons, clickCount: 1, pointerType: "pen", timestamp });
  }

  const pen = {
    down: (place) => stylus("mousePressed", place, 1),
    move: (place) => stylus("mouseMoved", place, 1),
    up: (place) => stylus("mouseReleased", place, 0),
    hover: (place) => stylus("mouseMoved", place, 0),
  };

  function touch(id) {
    const send = (type) => ([x, y]) => tell("Input.dispatchTouchEvent", { type, touchPoints: [{ id, x, y }] });
    return { down: send("touchStart"), move: send("touchMove"), up: send("touchEnd") };
  }

  const button = (name) => `[...document.querySelectorAll("button")].find((it) => (it.ariaLabel ?? it.innerText) === "${name}")`;
  const click = (name) => evaluate(`${button(name)}.click()`);
  const canUndo = () => evaluate(`!${button("Undo")}.disabled`);
  const saved = () => evaluate(`localStorage.getItem("design")`);

  // The design that some steps leave, and how many Undos take it back, as they then do.
  async function outcome(steps) {
    for (const step of steps) await step();
    const design = await saved();
    let undos = 0;
    for (; await canUndo(); undos++) await click("Undo");
    return { design, undos };
  }

  // Nothing is saved until there has been a change.
  await frames();
  await outcome(along(pen, [bare, [60, 200]]));
  return { tell, evaluate, close, frames, pen, touch, button, click, saved, outcome, samples: await saved() };
}

// The steps of a whole gesture: down at the first place, through the rest, and up.
export function along(pointer, line) {
  const moves = line.slice(1).map((place) => () => pointer.move(place));
  return [() => pointer.down(line[0]), ...moves, () => pointer.up(line.at(-1))];
}
