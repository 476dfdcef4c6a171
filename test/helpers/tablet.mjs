// The page on a tablet of 1280 by 800, with a pen and touches. A page test has no pen.
import { setTimeout as sleep } from "node:timers/promises";
import { isDeepStrictEqual as same } from "node:util";
import { openPage } from "./chromium.mjs";

export function report(problem) {
  console.error(problem);
  process.exitCode = 1;
}

export async function expectSoon(isTrue, problem) {
  for (let tries = 0; !(await isTrue()); tries++) {
    if (tries === 200) return report(problem);
    await sleep(100);
  }
}

// Places on the samples, and beside them.
export const plume = [850, 540];
export const eye = [574, 200];
export const bare = [60, 400];

export async function openTablet() {
  const { tell, evaluate, reload } = await openPage(1280, 800);
  await tell("Emulation.setTouchEmulationEnabled", { enabled: true, maxTouchPoints: 5 });
  const frames = () =>
    evaluate(`new Promise((resolve) => requestAnimationFrame(() => requestAnimationFrame(resolve)))`);

  // A stroke's pace shapes its feather, so the pen keeps its own time, whatever the touches do.
  let timestamp = Math.floor(Date.now() / 1000);
  function stylus(type, [x, y], buttons) {
    const button = type === "mouseMoved" && !buttons ? "none" : "left";
    timestamp += 0.015625;
    return tell("Input.dispatchMouseEvent", { type, x, y, button, buttons, clickCount: 1, pointerType: "pen", timestamp });
  }

  const pen = {
    down: (place) => stylus("mousePressed", place, 1),
    move: (place) => stylus("mouseMoved", place, 1),
    up: (place) => stylus("mouseReleased", place, 0),
    hover: (place) => stylus("mouseMoved", place, 0),
  };

  function touch(id) {
    const send = (type) => ([x, y]) => tell("Input.dispatchTouchEvent", { type, touchPoints: [{ id, x, y }] });
    return { down: send("touchStart"), move: send("touchMove"), up: send("touchEnd") };
  }

  const button = (name) => `[...document.querySelectorAll("button")].find((it) => (it.ariaLabel ?? it.innerText) === "${name}")`;
  const click = (name) => evaluate(`${button(name)}.click()`);
  const middleOf = (name) =>
    evaluate(`((box) => [box.x + box.width / 2, box.y + box.height / 2])(${button(name)}.getBoundingClientRect())`);
  const chosen = () =>
    evaluate(`[...document.querySelectorAll("[aria-pressed=true], [aria-selected=true], dialog")].map((it) => it.ariaLabel ?? it.innerText)`);
  const canUndo = () => evaluate(`!${button("Undo")}.disabled`);
  const saved = () => evaluate(`localStorage.getItem("design")`);

  // The design and the choices that some steps leave, and how many steps they add to Undo. Those are
  // then undone.
  async function outcome(steps) {
    for (const step of steps) await step();

    // A tap's click comes a moment after the touch has lifted.
    await frames();
    const [design, choices] = [await saved(), await chosen()];
    let undos = 0;
    for (; await canUndo(); undos++) await click("Undo");
    return { design, choices, undos };
  }

  // Nothing is saved until there has been a change.
  await frames();
  await outcome(along(pen, [bare, [60, 200]]));
  const samples = await saved();

  // Checks that the pen's steps have one outcome, alone or with the touch's among them in any order.
  async function expectNoEffect(what, touchSteps, penSteps, setUp = []) {
    const wanted = await outcome([...setUp, ...penSteps]);
    if (wanted.design === samples) report(`${what}: the pen alone changes nothing.`);
    for (const order of overlaps(touchSteps.length, penSteps.length)) {
      const found = await outcome([...setUp, ...woven(order, touchSteps, penSteps)]);
      if (!same(found, wanted)) report(`${what} goes wrong in the order ${order}.`);
    }
  }

  return { evaluate, frames, reload, pen, touch, click, middleOf, chosen, saved, samples, outcome, expectNoEffect };
}

// The steps of a whole gesture: down at the first place, through the rest, and up.
export function along(pointer, line) {
  const moves = line.slice(1).map((place) => () => pointer.move(place));
  return [() => pointer.down(line[0]), ...moves, () => pointer.up(line.at(-1))];
}

// Each order of two gestures' steps, such as "TPPT", in which the touch and the pen are down at once.
function overlaps(touchSteps, penSteps) {
  const orders = (t, p) =>
    t && p
      ? [...orders(t - 1, p).map((rest) => "T" + rest), ...orders(t, p - 1).map((rest) => "P" + rest)]
      : ["T".repeat(t) + "P".repeat(p)];
  return orders(touchSteps, penSteps).filter((order) => !/^(T+P+|P+T+)$/.test(order));
}

function woven(order, touchSteps, penSteps) {
  const left = { T: [...touchSteps], P: [...penSteps] };
  return [...order].map((letter) => left[letter].shift());
}
