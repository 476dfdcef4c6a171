#!/usr/bin/env node
// A pen outranks a touch.
import { setTimeout as sleep } from "node:timers/promises";
import { isDeepStrictEqual as same } from "node:util";
import { expectSoon, report } from "./helpers/checks.mjs";
import { closeChromium } from "./helpers/chromium.mjs";
import { along } from "./helpers/hand.mjs";
import { bare, eye, openTablet, plume } from "./helpers/tablet.mjs";

const feathers = (design) => JSON.parse(design).feathers;

// This runs in the page. It says how far right of the canvas's middle the paint lies, on average.
function readLean() {
  const canvas = document.querySelector("canvas");
  const { data, width } = canvas.getContext("2d").getImageData(0, 0, canvas.width, canvas.height);
  let [sum, count] = [0, 0];
  for (let i = 0; i < data.length / 4; i += 7) {
    if (data[4 * i + 3] > 60) [sum, count] = [sum + (i % width), count + 1];
  }

  return sum / count - width / 2;
}

try {
  const { evaluate, pen, touch: palm, click, saved, outcome, samples } = await openTablet();

  const stroke = along(pen, [[80, 620], [85, 400], [90, 200]]);
  const alone = await outcome(stroke);
  const [land, slide, ...slideOn] = along(palm, [[250, 640], [250, 520], [250, 400]]);
  const drawn = await outcome([land, slide, ...stroke, ...slideOn]);
  if (feathers(drawn.design).length !== 6 || drawn.design !== alone.design) report("Draw doesn't grow the pen's feather.");
  if (drawn.undos !== 1 || (await saved()) !== samples) report("One Undo doesn't give the samples.");

  await click("Pluck");
  const without = (dye) => feathers(samples).filter((feather) => feather.dye !== dye);
  const [rest, lift] = along(palm, [plume]);
  const plucked = await outcome([rest, ...along(pen, [eye]), lift]);
  if (!same(feathers(plucked.design), without("peacock"))) report("Pluck doesn't take just the pen's feather.");
  if (!same(feathers((await outcome([rest, lift])).design), without("flamingo"))) report("A finger can't pluck.");

  await click("Preen");
  const backward = along(palm, [eye, [567, 300], [567, 400], [572, 500]]);
  const dropped = await outcome([...backward.slice(0, -1), ...along(pen, [bare]), backward.at(-1)]);
  if (dropped.design !== samples || dropped.undos !== 0) report("A palm's ruffling outlasts the pen's tap.");
  const peacock = feathers((await outcome(backward)).design).find((feather) => feather.dye === "peacock");
  if (!peacock.left.is_ruffled.includes(true)) report("A finger alone doesn't ruffle after a pen has been used.");

  const lean = () => evaluate(`(${readLean})()`);
  await click("Fan");
  await click("Arrange");
  await sleep(2000);
  await palm.down([640, 250]);
  await palm.move([900, 400]);
  await expectSoon(async () => (await lean()) > 50, "A finger doesn't turn the fan.");
  await pen.down([900, 400]);
  for (const place of [[640, 250], [380, 400]]) await pen.move(place);
  await palm.move([900, 450]);
  await expectSoon(async () => (await lean()) < -50, "The pen doesn't take the fan.");
  await pen.up([380, 400]);
  await palm.move([640, 650]);
  await expectSoon(async () => Math.abs(await lean()) < 15, "The palm holds the fan after the pen has lifted.");
} finally {
  await closeChromium();
}
