#!/usr/bin/env node
// However the pen changes the page, it ends up the same with a palm as without one. This finds its
// own places for the palm, wherever a change leaves something to press, to type in or to scroll. A
// case with a set place belongs in the palm_on script for that part of the page.
import { setTimeout as sleep } from "node:timers/promises";
import { isDeepStrictEqual as same } from "node:util";
import { report } from "./helpers/checks.mjs";
import { closeChromium } from "./helpers/chromium.mjs";
import { along, run } from "./helpers/hand.mjs";
import { openTablet } from "./helpers/tablet.mjs";

// Each try takes about a second, so a change gets only this many, spread over its controls.
const tryCount = 4;

// These two run in the page.
function readPage() {
  const name = (it) => it.ariaLabel ?? it.innerText.slice(0, 20);
  return {
    design: localStorage.getItem("design"),
    text: [...document.querySelectorAll("header, footer, #panel, dialog")].map((it) => it.innerText),
    chosen: [...document.querySelectorAll("[aria-pressed=true], [aria-selected=true]")].map(name),
    focus: name(document.activeElement),
    selection: String(getSelection()),
    scrolled: document.querySelector(".parts")?.scrollTop,
  };
}

function findControls() {
  return [...document.querySelectorAll("button:enabled, label, input")].flatMap((control) => {
    const box = control.getBoundingClientRect();
    const place = [box.x + 9, box.y + box.height / 2];
    return control.contains(document.elementFromPoint(...place)) ? [place] : [];
  });
}

try {
  const { evaluate, frames, pen, touch: palm, click, middleOf, outcome } = await openTablet();

  // Each change is the buttons that lead up to it, and then the one that the pen taps.
  for (const [leadUp, tapped] of [
    [["Clear the table"], "Cancel"],
    [["Shortcuts"], "Close"],
    [[], "Clear the table"],
    [[], "Fan"],
    [["Fan"], "Feathers"],
    [["Fan"], "Aside"],
  ]) {
    async function start() {
      await evaluate(`document.querySelector("dialog button")?.click()`);
      await click("Fan");
      if (await evaluate(`!document.querySelector("#panel")`)) await click("Arrange");
      for (const name of ["Feathers", "Flamingo", "Draw"]) await click(name);
      await outcome([]);
      await evaluate(`document.activeElement.blur()`);
      for (const name of leadUp) await click(name);

      // This waits out Stet's guard against a double click.
      await sleep(550);
    }

    async function pageAfter(steps) {
      await run(steps);
      await pen.hover([2, 2]);
      await frames();
      await sleep(200);
      return evaluate(`(${readPage})()`);
    }

    await start();
    const [down, up] = along(pen, [await middleOf(tapped)]);
    const wanted = await pageAfter([down, up]);
    const controls = await evaluate(`(${findControls})()`);
    const step = Math.ceil(controls.length / tryCount);
    for (const [i, [x, y]] of controls.reverse().filter((_, i) => i % step === 0).entries()) {
      const [land, lift] = along(palm, [[x, y]]);
      const [, ...slide] = along(palm, [[x, y], [x, y - 40], [x, y - 80]]);
      const [way, steps] = [
        ["slides", [land, down, up, ...slide]],
        ["lands first", [land, down, up, lift]],
        ["lands while the pen is down", [down, land, up, lift]],
      ][i % 3];

      await start();
      const found = await pageAfter(steps);
      const changed = Object.keys(wanted).filter((key) => !same(found[key], wanted[key]));
      if (changed.length) report(`As the pen taps ${tapped}, a palm that ${way} at ${[x, y].map(Math.round)} changes: ${changed}.`);
    }
  }
} finally {
  await closeChromium();
}
