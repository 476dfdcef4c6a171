// The page on a tablet of 1280 by 800, for comparing what a pen does with a palm and without one. A
// page test has no pen.
import { isDeepStrictEqual as same } from "node:util";
import { report } from "./checks.mjs";
import { along, run } from "./hand.mjs";
import { openStudio } from "./studio.mjs";

// Places on the samples, and beside them.
export const plume = [850, 540];
export const eye = [574, 200];
export const bare = [60, 400];

export async function openTablet() {
  const studio = await openStudio([1280, 800], { hasTouch: true });
  const { frames, pen, chosen, undoAll, saved } = studio;

  // The design and the choices that some steps leave, and how many steps they add to Undo. Those are
  // then undone.
  async function outcome(steps) {
    await run(steps);

    // A tap's click comes a moment after the touch has lifted.
    await frames();
    return { design: await saved(), choices: await chosen(), undos: await undoAll() };
  }

  // Nothing is saved until there has been a change.
  await outcome(along(pen, [bare, [60, 200]]));
  const samples = await saved();

  // Checks that the pen's steps have one outcome, alone or with the touch's among them in any order.
  async function expectNoEffect(what, touchSteps, penSteps, setUp = []) {
    const wanted = await outcome([...setUp, ...penSteps]);
    if (wanted.design === samples) report(`${what}: the pen alone changes nothing.`);
    for (const order of overlaps(touchSteps.length, penSteps.length)) {
      const found = await outcome([...setUp, ...woven(order, touchSteps, penSteps)]);
      if (!same(found, wanted)) report(`${what} goes wrong in the order ${order}.`);
    }
  }

  return { ...studio, samples, outcome, expectNoEffect };
}

// Each order of two gestures' steps, such as "TPPT", in which the touch and the pen are down at once.
function overlaps(touchSteps, penSteps) {
  const orders = (t, p) =>
    t && p
      ? [...orders(t - 1, p).map((rest) => "T" + rest), ...orders(t, p - 1).map((rest) => "P" + rest)]
      : ["T".repeat(t) + "P".repeat(p)];
  return orders(touchSteps, penSteps).filter((order) => !/^(T+P+|P+T+)$/.test(order));
}

function woven(order, touchSteps, penSteps) {
  const left = { T: [...touchSteps], P: [...penSteps] };
  return [...order].map((letter) => left[letter].shift());
}
