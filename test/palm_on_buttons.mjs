#!/usr/bin/env node
// A palm that lies on the top bar, the dock or a dialog, and would press a button as it lifts.
import { setTimeout as sleep } from "node:timers/promises";
import { expectSoon, report } from "./helpers/checks.mjs";
import { closeChromium } from "./helpers/chromium.mjs";
import { along, run } from "./helpers/hand.mjs";
import { bare, eye, openTablet } from "./helpers/tablet.mjs";

async function checkButtonsThatStay() {
  const { pen, touch: palm, click, middleOf, expectNoEffect, close } = await openTablet();
  const tap = async (pointer, name) => along(pointer, [await middleOf(name)]);
  const stroke = along(pen, [eye, [580, 400]]);

  // The feather that's drawn first gives Undo something to take.
  const setUp = [() => click("Feathers"), () => click("Flamingo"), ...along(pen, [bare, [60, 200]])];
  for (const name of ["Ember", "Fan", "Undo", "Clear the table"]) {
    await expectNoEffect(`Draw with a palm on ${name}`, await tap(palm, name), stroke, setUp);
  }

  await expectNoEffect("Draw with a palm that slides off the dock", along(palm, [[1150, 780], [1150, 600]]), stroke, setUp);

  await click("Clear the table");
  const [yes, no] = [await tap(palm, "Clear"), await tap(pen, "Cancel")];
  await click("Cancel");
  await expectNoEffect("The pen's Cancel with a palm on Clear", yes, no, [...setUp, () => click("Clear the table")]);
  await close();
}

// The pen takes away what the palm landed on, and a button takes its place.
async function checkButtonsThatAppear() {
  const { evaluate, pen, touch: palm, click, middleOf, chosen, saved, outcome, reload } = await openTablet();
  const count = async () => JSON.parse(await saved()).feathers.length;

  // The pauses wait out Stet's guard against a double click, and then for any click of the palm's.
  async function restAndTap(resting, tapped, restMs = 0) {
    await sleep(600);
    const [land, lift] = along(palm, [await middleOf(resting)]);
    await run([land, ...along(pen, [await middleOf(tapped)]), () => sleep(restMs), lift]);
    await sleep(600);
  }

  async function drawAndAskToClear() {
    await run(along(pen, [bare, [60, 200]]));
    await click("Clear the table");
  }

  await drawAndAskToClear();
  await restAndTap("Undo", "Clear");
  if ((await count()) !== 0) report("A palm undoes a Clear.");
  await run(along(palm, [await middleOf("Undo")]));
  await expectSoon(async () => (await count()) === 6, "A finger alone doesn't bring the six feathers back.");
  await outcome([]);

  for (const resting of ["Whirl", "Arrange"]) {
    await click("Fan");
    await restAndTap(resting, "Feathers");
    if (!(await chosen()).includes("Draw")) report(`A palm on ${resting} chooses a tool.`);
    await click("Draw");
  }

  await restAndTap("Copy", "Fan", 1500);
  if (await evaluate(`!document.querySelector("#panel")`)) report("A palm on Copy folds the panel away.");

  await click("Feathers");
  await drawAndAskToClear();
  await restAndTap("Undo", "Cancel");
  await reload();
  const totals = await evaluate(`document.querySelector("#totals").innerText`);
  if (!totals.startsWith("6 feathers")) report(`A palm on Undo's spot leaves ${totals}.`);
}

try {
  await checkButtonsThatStay();
  await checkButtonsThatAppear();
} finally {
  await closeChromium();
}
