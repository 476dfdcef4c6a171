// The page on a phone or a laptop, with a finger and a pen whose every move has a set time. Places
// are pixels of the window.
import { openPage } from "./chromium.mjs";

const windows = { phone: [390, 844], laptop: [1280, 800] };

// A move is a place, and the seconds since the move before.
export const straight = ([x, y], [toX, toY], count, seconds) =>
  Array.from({ length: count }, (_, i) => [x + ((toX - x) * (i + 1)) / count, y + ((toY - y) * (i + 1)) / count, seconds / count]);

// Goes to the right of a spot and back to it, over and over.
export const flicker = ([x, y], width, count, seconds) =>
  Array.from({ length: count }, (_, i) => [i % 2 ? x : x + width, y, seconds / count]);

export async function openOn(device) {
  const { tell, evaluate, close } = await openPage(...windows[device]);
  await tell("Emulation.setTouchEmulationEnabled", { enabled: true });
  const frames = () =>
    evaluate(`new Promise((resolve) => requestAnimationFrame(() => requestAnimationFrame(resolve)))`);

  const pointers = {
    finger: (phase, x, y, timestamp) =>
      tell("Input.dispatchTouchEvent", { type: ["touchStart", "touchMove", "touchEnd"][phase], touchPoints: [{ x, y }], timestamp }),
    pen: (phase, x, y, timestamp) =>
      tell("Input.dispatchMouseEvent", {
        type: ["mousePressed", "mouseMoved", "mouseReleased"][phase],
        x, y, timestamp, button: "left", buttons: phase < 2 ? 1 : 0, clickCount: 1, pointerType: "pen",
      }),
  };

  let time = Date.now() / 1000;
  async function stroke(pointer, [x, y], moves) {
    await pointers[pointer](0, x, y, (time += 1));
    for (const move of moves) await pointers[pointer](1, (x = move[0]), (y = move[1]), (time += move[2]));
    await pointers[pointer](2, x, y, time);
    await frames();
  }

  const button = (name) => `[...document.querySelectorAll("button")].find((it) => (it.ariaLabel ?? it.innerText) === "${name}")`;
  const click = (name) => evaluate(`${button(name)}.click()`);
  const canUndo = () => evaluate(`!${button("Undo")}.disabled`);
  const text = (selector) => evaluate(`document.querySelector(${JSON.stringify(selector)}).textContent`);

  await frames();
  return { evaluate, close, stroke, click, canUndo, text };
}
