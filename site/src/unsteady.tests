// What an unsteady hand does on the page. Places are pixels of the window.
import test_tabs { BrowserTab, css, wait }
import ./hand { at, open_samples, totals }
import ./point { Point }

with test_tabs

table Device | width: Int | height: Int {
  phone      | 390        | 844
  laptop     | 1280       | 800
}

fn open_on(device: Device) -> BrowserTab {
  tab = open_samples()
  tab.set_frame_rate(1)
  tab.resize(device.width, device.height)
  wait(2s)
  tab
}

// A move to a place, which comes this long after the one before.
data Move { to: Point, after: Duration = 0ms }

fn straight(from: Point, to: Point, count: Int, time: Duration) -> List<Move> {
  List.filled_by(count, i => Move {
    to: from + (to - from) * (F64(i + 1) / F64(count)),
    after: time / count,
  })
}

// Goes to the right of a spot and back to it, over and over.
fn flicker(spot: Point, width: F64, count: Int, time: Duration) -> List<Move> {
  List.filled_by(count, i => Move { to: spot + at(width * F64(1 - i % 2), 0), after: time / count })
}

fn touch(tab: BrowserTab, start: Point, moves: [Move]) {
  canvas = css(".stage canvas")
  top = tab.bounding_box(canvas).y
  tab.finger_down(canvas, start.x, start.y - top)
  for move in moves {
    wait(move.after)
    tab.finger_move(canvas, move.to.x, move.to.y - top)
  }

  tab.finger_up()
}

test "a shake on the spot grows nothing, and keeps Redo" {
  set_time_limit(3m)
  (device, x, widths) =
    each((Device.phone, 200.0, [10.0, 16.0, 20.0]), (Device.laptop, 100.0, [20.0, 30.0, 32.0]))
  spot = at(x, 620)
  tab = open_on(device)
  touch(tab, spot, straight(spot, at(x, 500), 2, 100ms))
  with_sixth = totals(tab)
  tab.click("Undo")
  for width in widths {
    touch(tab, spot, flicker(spot, width, 20, 1600ms))
    expect totals(tab) == "5 feathers · 1,824 barbs" and tab.is_disabled("Undo")
  }

  tab.click("Redo")
  expect totals(tab) == with_sixth and with_sixth.starts_with("6 feathers")
}

test "a straight stroke of 40 pixels grows a feather on a phone" {
  tab = open_on(:phone)
  touch(tab, at(200, 620), straight(at(200, 620), at(200, 580), 8, 200ms))
  expect totals(tab) == "6 feathers · 2,024 barbs"
}
