#!/usr/bin/env node
// With each tool, a pen does the same beside a palm on the table, whenever that lands, slides or lifts.
import { closeChromium } from "./helpers/chromium.mjs";
import { along } from "./helpers/hand.mjs";
import { eye, openTablet, plume } from "./helpers/tablet.mjs";

try {
  const { pen, touch: palm, click, expectNoEffect } = await openTablet();
  for (const tool of ["Draw", "Preen", "Split", "Bend", "Move", "Copy", "Pluck"]) {
    await click(tool);
    await expectNoEffect(`${tool} beside a palm`, along(palm, [[950, 400], plume]), along(pen, [eye, [580, 400]]));
  }
} finally {
  await closeChromium();
}
