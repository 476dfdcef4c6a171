#!/usr/bin/env node
// A palm that lies on the fan's panel, whose rows can be dragged and which scrolls.
import { setTimeout as sleep } from "node:timers/promises";
import { report } from "./helpers/checks.mjs";
import { closeChromium } from "./helpers/chromium.mjs";
import { along } from "./helpers/hand.mjs";
import { openTablet } from "./helpers/tablet.mjs";

try {
  const { evaluate, pen, touch: palm, click, middleOf, samples, outcome, expectNoEffect } = await openTablet();
  await click("Fan");

  // Stet takes a second tap within half a second for the rest of a double click, and drops it if the
  // first one has replaced the button. So each try waits that out.
  const setUp = [() => sleep(600)];

  // These are the flamingo's buttons, which come first.
  const [middle, front] = [await middleOf("Middle"), await middleOf("Front")];
  await expectNoEffect("The pen's tap with a palm on a button", along(palm, [front]), along(pen, [middle]), setUp);

  const [x, y] = await middleOf("Move Peacock sleek quill");
  const dragDown = along(palm, [[x, y], [x, y + 100]]);
  if ((await outcome(dragDown)).design === samples) report("A finger alone can't drag a row.");
  await expectNoEffect("The pen's tap with a palm that drags a row", dragDown, along(pen, [middle]), setUp);

  const pause = () => sleep(1000);
  const tapThenPlace = [...along(palm, [[x, y]]), pause, ...along(palm, [[x, y + 100]]), pause];
  if ((await outcome(tapThenPlace)).design === samples) report("A finger alone can't tap a row into place.");

  const [, top] = await middleOf("Move Flamingo ostrich plume");
  const penDrag = along(pen, [[x, top], [x, top + 150]]);
  await expectNoEffect("The pen's drag with a palm on a handle", along(palm, [[x, y]]), penDrag);

  const [penDown, penUp] = along(pen, [[300, 300]]);
  const dropped = await outcome([...dragDown.slice(0, -1), penDown, penUp, dragDown.at(-1)]);
  if (dropped.undos !== 0) report("A palm's drag outlasts the pen's tap on the fan.");

  const field = await evaluate(`((box) => [box.x + 9, box.y + 9])(document.querySelector("input").getBoundingClientRect())`);
  const isTyping = () => evaluate(`document.activeElement.tagName === "INPUT"`);
  await outcome([penDown, ...along(palm, [field]), penUp]);
  if (await isTyping()) report("A palm's tap puts the focus in a field.");

  const scrolled = () => evaluate(`document.querySelector(".parts").scrollTop`);
  const [land, ...slide] = along(palm, [[975, 620], [975, 560], [975, 500]]);
  for (const start of [[penDown, land], [land, penDown]]) {
    await outcome([...start, ...slide, penUp]);
    if ((await scrolled()) !== 0) report("A palm scrolls the panel.");
  }

  await outcome([land, ...slide]);
  if ((await scrolled()) === 0) report("A finger alone can't scroll the panel.");

  // The pen sends the palm's own row away, and the jay's buttons, or a field, take its place.
  const atTop = [...setUp, () => evaluate(`void (document.querySelector(".parts").scrollTop = 0)`)];
  const peacock = (place) =>
    evaluate(`((box) => [box.x + 9, box.y + 9])(document.querySelector("#send-5-${place}").getBoundingClientRect())`);
  await outcome(atTop);
  const [back, aside] = [await peacock(0), await peacock(3)];
  await expectNoEffect("The pen's tap with a palm on the row that it moves", along(palm, [back]), along(pen, [aside]), atTop);

  await outcome(atTop);
  const [rest, rise] = along(palm, [back]);
  const fieldUnderPalm = () => evaluate(`void (document.querySelector("input").style = "position: fixed; inset: 0; width: 100%; height: 100%")`);
  await outcome([rest, ...along(pen, [aside]), fieldUnderPalm, rise]);
  if (await isTyping()) report("A palm whose row has gone puts the focus in a field.");
} finally {
  await closeChromium();
}
