#!/usr/bin/env node
// Checks the built site's focus rings in Chromium, since a page test can't read an outline.
import { report } from "./helpers/checks.mjs";
import { closeChromium } from "./helpers/chromium.mjs";
import { along, run } from "./helpers/hand.mjs";
import { openStudio } from "./helpers/studio.mjs";

// This runs in the page. It says what has the focus, whether its ring shows, and what that crosses.
function readFocus() {
  const overlap = (a, b) => a.left < b.right && b.left < a.right && a.top < b.bottom && b.top < a.bottom;

  // The part of a box that shows, since the panel hides what's scrolled out of it.
  function clipped(box, inside) {
    if (inside === document.documentElement) return box;
    if (getComputedStyle(inside).overflow === "visible") return clipped(box, inside.parentElement);
    const frame = inside.getBoundingClientRect();
    if (!overlap(box, frame)) return new DOMRect(-99, -99);
    const [left, top] = [Math.max(box.left, frame.left), Math.max(box.top, frame.top)];
    const [right, bottom] = [Math.min(box.right, frame.right), Math.min(box.bottom, frame.bottom)];
    return clipped(new DOMRect(left, top, right - left, bottom - top), inside.parentElement);
  }

  const element = document.activeElement;
  for (const animation of element.getAnimations()) animation.finish();
  const style = getComputedStyle(element);
  const width = parseFloat(style.outlineWidth);
  const margin = width + parseFloat(style.outlineOffset);
  const box = element.getBoundingClientRect();
  const ring = new DOMRect(box.x - margin, box.y - margin, box.width + 2 * margin, box.height + 2 * margin);
  const sides = style.outlineStyle === "none" || width === 0 ? [] : [
    new DOMRect(ring.left, ring.top, ring.width, width),
    new DOMRect(ring.left, ring.bottom - width, ring.width, width),
    new DOMRect(ring.left, ring.top, width, ring.height),
    new DOMRect(ring.right - width, ring.top, width, ring.height),
  ].map((side) => clipped(side, element.parentElement));

  const crossed = [];
  const texts = document.createTreeWalker(document.body, NodeFilter.SHOW_TEXT);
  while (texts.nextNode()) {
    const range = new Range();
    range.selectNode(texts.currentNode);
    const lines = [...range.getClientRects()].map((line) => clipped(line, texts.currentNode.parentElement));
    if (lines.some((line) => sides.some((side) => overlap(line, side)))) crossed.push(range.toString());
  }

  return {
    name: element.ariaLabel ?? element.role ?? element.innerText.split("\n")[0],
    isOnPage: element !== document.body,
    isShown: sides.some((side) => overlap(side, new DOMRect(0, 0, innerWidth, innerHeight))),
    crossed,
  };
}

async function check(width, height) {
  const { evaluate, close, mouse, pressKey } = await openStudio([width, height]);
  const at = `At ${width} by ${height},`;

  async function focusAfter(key) {
    await pressKey(key);
    return evaluate(`(${readFocus})()`);
  }

  for (const shortcut of ["p", "f"]) {
    await run(along(mouse, [[100, height / 2], [250, height / 2]]));
    if ((await focusAfter(shortcut)).isShown) report(`${at} a ring shows after a stroke and then "${shortcut}".`);

    // This is enough presses to go right round the page.
    const stops = new Map();
    for (let i = 0; i < 75; i++) {
      const focus = await focusAfter("Tab");
      if (focus.isOnPage) stops.set(focus.name, focus);
    }

    if (!stops.has("tabpanel")) report(`${at} Tab never reaches the table.`);
    if (shortcut === "f" && !stops.has("Save the list")) report(`${at} Tab never reaches the end of the panel.`);
    for (const { name, isShown, crossed } of stops.values()) {
      if (!isShown) report(`${at} "${name}" doesn't show that it has the focus.`);
      for (const text of crossed) report(`${at} the ring of "${name}" crosses "${text}".`);
    }
  }

  await close();
}

try {
  for (const [width, height] of [[1280, 800], [360, 700], [740, 360]]) await check(width, height);
} finally {
  await closeChromium();
}
