#!/usr/bin/env node
// A touch is a palm for as long as the page takes a pen to be down, so it has to know when one lifts.
import { expectSoon, report } from "./helpers/checks.mjs";
import { closeChromium } from "./helpers/chromium.mjs";
import { along } from "./helpers/hand.mjs";
import { bare, eye, openTablet } from "./helpers/tablet.mjs";

try {
  const { pen, touch: finger, click, middleOf, chosen, outcome } = await openTablet();
  const tap = async (pointer, name) => along(pointer, [await middleOf(name)]);

  await click("Clear the table");
  const no = await tap(pen, "Cancel");
  await click("Cancel");

  // However the pen was last lifted, a finger alone can press a button.
  for (const [how, penSteps] of Object.entries({
    "a stroke": along(pen, [eye, [580, 400]]),
    "a tap on a disabled button": await tap(pen, "Undo"),
    "a tap in a dialog": [() => click("Clear the table"), ...no],
    "a slide off the page": along(pen, [[1150, 780], [1150, 900]]),
    "a release that the page never heard": [() => pen.down(bare), () => pen.hover(bare)],
  })) {
    await outcome([() => click("Draw"), ...penSteps, ...(await tap(finger, "Pluck"))]);
    await expectSoon(async () => (await chosen()).includes("Pluck"), `A finger can't press a button after ${how}.`);
  }

  const overTheEdge = await outcome([() => click("Draw"), ...along(pen, [bare, [-50, 400], [60, 200]])]);
  const toTheEdge = await outcome(along(pen, [bare, [-50, 400]]));
  if (overTheEdge.design === toTheEdge.design) report("The pen's stroke ends as it leaves the page.");
} finally {
  await closeChromium();
}
