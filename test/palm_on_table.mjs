#!/usr/bin/env node
// A palm that lies on the canvas, in the Feathers view.
import { isDeepStrictEqual as same } from "node:util";
import { report } from "./helpers/checks.mjs";
import { closeChromium } from "./helpers/chromium.mjs";
import { along } from "./helpers/hand.mjs";
import { bare, eye, openTablet, plume } from "./helpers/tablet.mjs";

const feathers = (design) => JSON.parse(design).feathers;

try {
  const { pen, touch: palm, click, middleOf, saved, samples, outcome, expectNoEffect } = await openTablet();

  const stroke = along(pen, [[80, 620], [85, 400], [90, 200]]);
  const alone = await outcome(stroke);
  const [land, slide, ...slideOn] = along(palm, [[250, 640], [250, 520], [250, 400]]);
  const drawn = await outcome([land, slide, ...stroke, ...slideOn]);
  if (feathers(drawn.design).length !== 6 || drawn.design !== alone.design) report("Draw doesn't grow the pen's feather.");
  if (drawn.undos !== 1 || (await saved()) !== samples) report("One Undo doesn't give the samples.");

  await click("Pluck");
  const without = (dye) => feathers(samples).filter((feather) => feather.dye !== dye);
  const [rest, lift] = along(palm, [plume]);
  const plucked = await outcome([rest, ...along(pen, [eye]), lift]);
  if (!same(feathers(plucked.design), without("peacock"))) report("Pluck doesn't take just the pen's feather.");
  if (!same(feathers((await outcome([rest, lift])).design), without("flamingo"))) report("A finger can't pluck.");

  await click("Preen");
  const backward = along(palm, [eye, [567, 300], [567, 400], [572, 500]]);
  const dropped = await outcome([...backward.slice(0, -1), ...along(pen, [bare]), backward.at(-1)]);
  if (dropped.design !== samples || dropped.undos !== 0) report("A palm's ruffling outlasts the pen's tap.");
  const peacock = feathers((await outcome(backward)).design).find((feather) => feather.dye === "peacock");
  if (!peacock.left.is_ruffled.includes(true)) report("A finger alone doesn't ruffle after a pen has been used.");

  // With each tool, a pen does the same beside a palm, whenever that lands, slides or lifts.
  const resting = along(palm, [[950, 400], plume]);
  for (const tool of ["Draw", "Preen", "Split", "Bend", "Move", "Copy", "Pluck"]) {
    await click(tool);
    await expectNoEffect(`${tool} beside a palm`, resting, along(pen, [eye, [580, 400]]));
  }

  // A tap on Fan saves nothing, so a feather is drawn first.
  const setUp = [() => click("Feathers"), () => click("Flamingo"), ...along(pen, [bare, [60, 200]])];
  await expectNoEffect("The pen's tap on Fan", resting, along(pen, [await middleOf("Fan")]), setUp);
} finally {
  await closeChromium();
}
