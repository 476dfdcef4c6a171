// The mouse, the pen, touches and keys, and lines to move along. Places are pixels of the window.

// Each pointer goes down, moves and comes up at a place, some seconds after the last timed event.
export function devicesOf(tell) {
  let time = Math.floor(Date.now() / 1000);

  // A stroke's pace shapes its feather, so these two keep their own time, however busy the machine is.
  function mouseOrPen(pointerType) {
    const send = (type, buttons) => ([x, y], seconds = 1 / 64) => {
      const button = type === "mouseMoved" && !buttons ? "none" : "left";
      return tell("Input.dispatchMouseEvent", { type, x, y, button, buttons, clickCount: 1, pointerType, timestamp: (time += seconds) });
    };

    return { down: send("mousePressed", 1), move: send("mouseMoved", 1), up: send("mouseReleased", 0), hover: send("mouseMoved", 0) };
  }

  // A touch is in real time unless it's given seconds, so a palm leaves the pen's pace alone.
  const sendTouch = (type) => ([x, y], seconds) =>
    tell("Input.dispatchTouchEvent", { type, touchPoints: [{ id: 1, x, y }], timestamp: seconds === undefined ? undefined : (time += seconds) });
  const touch = { down: sendTouch("touchStart"), move: sendTouch("touchMove"), up: sendTouch("touchEnd") };

  async function pressKey(key, modifiers = 0) {
    for (const type of ["keyDown", "keyUp"]) await tell("Input.dispatchKeyEvent", { type, key, modifiers });
  }

  return { mouse: mouseOrPen("mouse"), pen: mouseOrPen("pen"), touch, pressKey };
}

// The steps of a whole gesture: down at the first place, through the rest, and up.
export function along(pointer, line) {
  const moves = line.slice(1).map((place) => () => pointer.move(place));
  return [() => pointer.down(line[0]), ...moves, () => pointer.up(line.at(-1))];
}

export async function run(steps) {
  for (const step of steps) await step();
}

// A timed move is a place, and the seconds since the move before.
export const straight = ([x, y], [toX, toY], count, seconds) =>
  Array.from({ length: count }, (_, i) => [x + ((toX - x) * (i + 1)) / count, y + ((toY - y) * (i + 1)) / count, seconds / count]);

// Goes to the right of a spot and back to it, over and over.
export const flicker = ([x, y], width, count, seconds) =>
  Array.from({ length: count }, (_, i) => [i % 2 ? x : x + width, y, seconds / count]);
