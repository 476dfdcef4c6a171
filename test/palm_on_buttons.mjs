#!/usr/bin/env node
// A pen outranks a touch off the canvas too, where a palm would otherwise press a button as it lifts.
import { closeChromium } from "./helpers/chromium.mjs";
import { along, bare, expectSoon, eye, openTablet, plume } from "./helpers/tablet.mjs";

try {
  const { pen, touch, click, middleOf, chosen, outcome, expectNoEffect } = await openTablet();
  const palm = touch(1);
  const tap = async (pointer, name) => along(pointer, [await middleOf(name)]);
  const stroke = along(pen, [eye, [580, 400]]);

  // The feather that's drawn first gives Undo something to take.
  const setUp = [() => click("Feathers"), () => click("Flamingo"), ...along(pen, [bare, [60, 200]])];
  for (const name of ["Ember", "Fan", "Undo", "Clear the table"]) {
    await expectNoEffect(`Draw with a palm on ${name}`, await tap(palm, name), stroke, setUp);
  }

  await outcome(await tap(palm, "Pluck"));
  await expectSoon(async () => (await chosen()).includes("Pluck"), "A finger alone can't press a button.");

  await expectNoEffect("Draw with a palm that slides off the dock", along(palm, [[1150, 780], [1150, 600]]), stroke, setUp);
  await expectNoEffect("The pen's tap on Fan", along(palm, [[950, 400], plume]), await tap(pen, "Fan"), setUp);
} finally {
  await closeChromium();
}
