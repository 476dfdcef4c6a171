// What an unsteady hand does on the page. Places are pixels of the window.
import test_tabs { BrowserTab, css, wait }
import ./hand { at, open_samples, saved_design, totals }
import ./point { Point }

with test_tabs

table Device | width: Int | height: Int {
  phone      | 390        | 844
  laptop     | 1280       | 800
}

fn open_on(device: Device) -> BrowserTab {
  tab = open_samples()
  tab.set_frame_rate(1)
  tab.resize(device.width, device.height)
  wait(2s)
  tab
}

// A move to a place, which comes this long after the one before.
data Move { to: Point, after: Duration = 0ms }

fn straight(from: Point, to: Point, count: Int, time: Duration) -> List<Move> {
  List.filled_by(count, i => Move {
    to: from + (to - from) * (F64(i + 1) / F64(count)),
    after: time / count,
  })
}

// Goes to the right of a spot and back to it, over and over.
fn flicker(spot: Point, width: F64, count: Int, time: Duration) -> List<Move> {
  List.filled_by(count, i => Move { to: spot + at(width * F64(1 - i % 2), 0), after: time / count })
}

fn touch(tab: BrowserTab, start: Point, moves: [Move]) {
  canvas = css(".stage canvas")
  top = tab.bounding_box(canvas).y
  tab.finger_down(canvas, start.x, start.y - top)
  for move in moves {
    wait(move.after)
    tab.finger_move(canvas, move.to.x, move.to.y - top)
  }

  tab.finger_up()
}

test "a shake on the spot grows nothing, and keeps Redo" {
  set_time_limit(3m)
  (device, x, widths) =
    each((Device.phone, 200.0, [10.0, 16.0, 20.0]), (Device.laptop, 100.0, [20.0, 30.0, 32.0]))
  spot = at(x, 620)
  tab = open_on(device)
  touch(tab, spot, straight(spot, at(x, 500), 2, 100ms))
  with_sixth = totals(tab)
  tab.click("Undo")
  for width in widths {
    touch(tab, spot, flicker(spot, width, 20, 1600ms))
    expect totals(tab) == "5 feathers · 1,824 barbs" and tab.is_disabled("Undo")
  }

  tab.click("Redo")
  expect totals(tab) == with_sixth and with_sixth.starts_with("6 feathers")
}

test "a straight stroke of 40 pixels grows a feather on a phone" {
  tab = open_on(:phone)
  touch(tab, at(200, 620), straight(at(200, 620), at(200, 580), 8, 200ms))
  expect totals(tab) == "6 feathers · 2,024 barbs"
}

// The base and the tip of an upright stroke on the bare table.
table ends_on(device: Device) -> (Point, Point) {
  :phone  => (Point { x: 200, y: 650 }, Point { x: 200, y: 500 })
  :laptop => (Point { x: 100, y: 600 }, Point { x: 100, y: 200 })
}

// A test's finger makes eight moves at once, so a stroke whose pace matters takes the mouse.
fn draw(tab: BrowserTab, start: Point, moves: [Move]) {
  canvas = css(".stage canvas")
  top = tab.bounding_box(canvas).y
  tab.point_at(canvas, start.x, start.y - top)
  tab.pointer_down()
  for move in moves {
    wait(move.after)
    tab.point_at(canvas, move.to.x, move.to.y - top)
  }

  tab.pointer_up()
}

fn kind_in_hand(tab: BrowserTab) -> Text { tab.texts(css("aside h2")).join("") }

test "a quick stroke makes a quill, though the hand trembles at its start, halfway or at its end" {
  set_time_limit(3m)
  (device, width, count) =
    each((Device.phone, 1.0, 10), (Device.laptop, 2.0, 20), (Device.laptop, 3.0, 60))
  (base, tip) = ends_on(device)
  tab = open_on(device)
  quick = straight(base, tip, 10, 250ms)
  for before in [10, 0, 5] {
    spot = if before == 0 { base } else { quick[before - 1].to }
    draw(tab, base, quick[..before] + flicker(spot, width, count, 1s) + quick[before..])
    expect kind_in_hand(tab) == "Sleek quill" and tab.has_text(css("#counts"), " 0 gaps")
    design = saved_design(tab)
    expect design.feathers.size == 6 and design.feathers_in(:tier(:front))[0].id == 6
    tab.click("Undo")
  }
}

test "a hand that creeps steadily along makes a plume" {
  set_time_limit(3m)
  device = each(Device.phone, :laptop)
  (base, tip) = ends_on(device)
  tab = open_on(device)
  for time in [2s, 6s, 15s] {
    draw(tab, base, straight(base, tip, 30, time))
    expect totals(tab).starts_with("6 feathers") and kind_in_hand(tab) == "Ostrich plume"
    tab.click("Undo")
  }
}
