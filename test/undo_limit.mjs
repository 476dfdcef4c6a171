#!/usr/bin/env node
// Undo keeps 200 steps. A page test would take a minute and a half over that many.
import { report } from "./helpers/checks.mjs";
import { closeChromium } from "./helpers/chromium.mjs";
import { openStudio, windows } from "./helpers/studio.mjs";

const fans = `document.querySelector("input[aria-label=Fans]")`;

try {
  const { evaluate, click, chosen, undoAll, text } = await openStudio(windows.laptop);
  await click("Fan");
  for (let i = 0; i < 201; i++) {
    await evaluate(`${fans}.value = ${2 + (i % 2)}, ${fans}.dispatchEvent(new Event("change", { bubbles: true }))`);
  }

  const found = `${await undoAll()} undos, ${await evaluate(`${fans}.value`)} fans, ${await text("#total")}`;
  if (found !== "200 undos, 2 fans, Total: 66 feathers") report(`201 changes leave ${found}.`);
  if ((await chosen()).includes("Automatic")) report("Undo goes back as far as the automatic fan.");
} finally {
  await closeChromium();
}
