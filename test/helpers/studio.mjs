// Opens the page, with the devices to work it and the ways to read it back.
import { openPage } from "./chromium.mjs";
import { devicesOf } from "./hand.mjs";

export const windows = { phone: [390, 844], laptop: [1280, 800] };

export async function openStudio([width, height], { hasTouch = false } = {}) {
  const { tell, evaluate, reload, close } = await openPage(width, height);
  if (hasTouch) await tell("Emulation.setTouchEmulationEnabled", { enabled: true, maxTouchPoints: 5 });
  const frames = () =>
    evaluate(`new Promise((resolve) => requestAnimationFrame(() => requestAnimationFrame(resolve)))`);

  // A whole gesture, made of timed moves.
  async function stroke(pointer, start, moves) {
    await pointer.down(start, 1);
    for (const [x, y, seconds] of moves) await pointer.move([x, y], seconds);
    await pointer.up(moves.at(-1) ?? start, 0);
    await frames();
  }

  const button = (name) => `[...document.querySelectorAll("button")].find((it) => (it.ariaLabel ?? it.innerText) === "${name}")`;
  const click = (name) => evaluate(`${button(name)}.click()`);
  const middleOf = (name) =>
    evaluate(`((box) => [box.x + box.width / 2, box.y + box.height / 2])(${button(name)}.getBoundingClientRect())`);
  const chosen = () =>
    evaluate(`[...document.querySelectorAll("[aria-pressed=true], [aria-selected=true], dialog")].map((it) => it.ariaLabel ?? it.innerText)`);
  const canUndo = () => evaluate(`!${button("Undo")}.disabled`);
  const text = (selector) => evaluate(`document.querySelector(${JSON.stringify(selector)}).textContent`);
  const saved = () => evaluate(`localStorage.getItem("design")`);

  // Returns how many steps there were.
  async function undoAll() {
    let undos = 0;
    for (; await canUndo(); undos++) await click("Undo");
    return undos;
  }

  await frames();
  return { ...devicesOf(tell), evaluate, reload, close, frames, stroke, click, middleOf, chosen, canUndo, undoAll, text, saved };
}
