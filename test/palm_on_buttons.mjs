#!/usr/bin/env node
// A pen outranks a touch off the canvas too, where a palm would otherwise press a button as it lifts.
import { expectSoon, report } from "./helpers/checks.mjs";
import { closeChromium } from "./helpers/chromium.mjs";
import { along } from "./helpers/hand.mjs";
import { bare, eye, openTablet, plume } from "./helpers/tablet.mjs";

try {
  const { pen, touch: palm, click, middleOf, chosen, outcome, expectNoEffect } = await openTablet();
  const tap = async (pointer, name) => along(pointer, [await middleOf(name)]);
  const stroke = along(pen, [eye, [580, 400]]);

  // The feather that's drawn first gives Undo something to take.
  const setUp = [() => click("Feathers"), () => click("Flamingo"), ...along(pen, [bare, [60, 200]])];
  for (const name of ["Ember", "Fan", "Undo", "Clear the table"]) {
    await expectNoEffect(`Draw with a palm on ${name}`, await tap(palm, name), stroke, setUp);
  }

  await click("Clear the table");
  const [yes, no] = [await tap(palm, "Clear"), await tap(pen, "Cancel")];
  await click("Cancel");
  await expectNoEffect("The pen's Cancel with a palm on Clear", yes, no, [...setUp, () => click("Clear the table")]);

  // However the pen was last lifted, a finger alone can press a button.
  for (const [how, penSteps] of Object.entries({
    "a stroke": stroke,
    "a tap on a disabled button": await tap(pen, "Undo"),
    "a tap in a dialog": [() => click("Clear the table"), ...no],
    "a slide off the page": along(pen, [[1150, 780], [1150, 900]]),
    "a release that the page never heard": [() => pen.down(bare), () => pen.hover(bare)],
  })) {
    await outcome([() => click("Draw"), ...penSteps, ...(await tap(palm, "Pluck"))]);
    await expectSoon(async () => (await chosen()).includes("Pluck"), `A finger can't press a button after ${how}.`);
  }

  const overTheEdge = await outcome([() => click("Draw"), ...along(pen, [bare, [-50, 400], [60, 200]])]);
  const toTheEdge = await outcome(along(pen, [bare, [-50, 400]]));
  if (overTheEdge.design === toTheEdge.design) report("The pen's stroke ends as it leaves the page.");

  await expectNoEffect("Draw with a palm that slides off the dock", along(palm, [[1150, 780], [1150, 600]]), stroke, setUp);
  await expectNoEffect("The pen's tap on Fan", along(palm, [[950, 400], plume]), await tap(pen, "Fan"), setUp);
} finally {
  await closeChromium();
}
