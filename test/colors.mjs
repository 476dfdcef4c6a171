#!/usr/bin/env node
// The dialogs and the messages are plum and gold. A page test can't read an element's colors.
import { expectSoon } from "./helpers/checks.mjs";
import { closeChromium } from "./helpers/chromium.mjs";
import { along, run } from "./helpers/hand.mjs";
import { openTablet, plume } from "./helpers/tablet.mjs";

const [plum, gold] = ["rgb(38, 25, 48)", "rgb(226, 194, 131)"];

try {
  const { evaluate, pen, click } = await openTablet();

  async function expectGoldOnPlum(box, ...parts) {
    const wanted = [["backgroundColor", box, plum], ...parts.map((part) => ["color", `${box} ${part}`, gold])];
    for (const [property, selector, color] of wanted) {
      const read = `((it) => it && getComputedStyle(it).${property})(document.querySelector("${selector}"))`;
      await expectSoon(async () => (await evaluate(read)) === color, `The ${property} of ${selector} isn't ${color}.`);
    }
  }

  await click("Shortcuts");
  await expectGoldOnPlum("dialog", "h2", "kbd kbd", "button");
  await click("Close");
  await click("Clear the table");
  await expectGoldOnPlum("dialog", "h2", "button");
  await click("Cancel");

  // An erased design brings a toast.
  await evaluate(`localStorage.clear(), dispatchEvent(new StorageEvent("storage", { storageArea: localStorage }))`);
  await expectGoldOnPlum(".toast", "span", "button", ".toast-dismiss");

  // A save that fails brings one of Stet's own notices.
  await evaluate(`void (Storage.prototype.setItem = () => { throw new DOMException("", "QuotaExceededError") })`);
  await click("Copy");
  await run(along(pen, [plume]));
  await expectGoldOnPlum("#notices", "span", "button");
} finally {
  await closeChromium();
}
