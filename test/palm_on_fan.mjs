#!/usr/bin/env node
// A palm that lies on the canvas, in the Fan view.
import { setTimeout as sleep } from "node:timers/promises";
import { expectSoon } from "./helpers/checks.mjs";
import { closeChromium } from "./helpers/chromium.mjs";
import { openTablet } from "./helpers/tablet.mjs";

// This runs in the page. It says how far right of the canvas's middle the paint lies, on average.
function readLean() {
  const canvas = document.querySelector("canvas");
  const { data, width } = canvas.getContext("2d").getImageData(0, 0, canvas.width, canvas.height);
  let [sum, count] = [0, 0];
  for (let i = 0; i < data.length / 4; i += 7) {
    if (data[4 * i + 3] > 60) [sum, count] = [sum + (i % width), count + 1];
  }

  return sum / count - width / 2;
}

try {
  const { evaluate, pen, touch: palm, click } = await openTablet();
  const lean = () => evaluate(`(${readLean})()`);
  await click("Fan");
  await click("Arrange");
  await sleep(2000);
  await palm.down([640, 250]);
  await palm.move([900, 400]);
  await expectSoon(async () => (await lean()) > 50, "A finger doesn't turn the fan.");
  await pen.down([900, 400]);
  for (const place of [[640, 250], [380, 400]]) await pen.move(place);
  await palm.move([900, 450]);
  await expectSoon(async () => (await lean()) < -50, "The pen doesn't take the fan.");
  await pen.up([380, 400]);
  await palm.move([640, 650]);
  await expectSoon(async () => Math.abs(await lean()) < 15, "The palm holds the fan after the pen has lifted.");
} finally {
  await closeChromium();
}
