import test_tabs { BrowserTab, css, role, wait }
import ./hand { at, hold_along, is_painted, open_samples, stroke }

with test_tabs

const canvas = css(".stage canvas")

// The pixels of a grid over the canvas at which there's paint, measured from the window's corner.
fn painted_pixels(tab: BrowserTab, step: F64) -> List<(F64, F64)> {
  box = tab.bounding_box(canvas)
  var found = List<(F64, F64)>()
  for row in 0..(box.height / step).to_int_clamped() {
    for column in 0..(box.width / step).to_int_clamped() {
      (x, y) = (step * (F64(column) + 0.5), step * (F64(row) + 0.5))
      if tab.color_at(canvas, x, y).a > 60 { found.push((box.x + x, box.y + y)) }
    }
  }

  found
}

test "the fan makes way for the panel, and turns about its handle there" {
  set_time_limit(2m)
  tab = open_samples()
  tab.click(role(:tab, "Fan"))
  wait(1500ms)
  (under_panel, stem) = (at(330, 60), at(-192, 250))
  expect is_painted(tab, stem) and not is_painted(tab, under_panel)

  // A quarter turn clockwise takes the feathers from the left of the handle to below it.
  (left, below) = (at(-450, 60), at(-100, 230))
  expect is_painted(tab, left) and not is_painted(tab, below)
  hold_along(tab, [at(-192, -100), at(100, 155)])
  wait(1s)
  expect not is_painted(tab, left) and is_painted(tab, below)
  tab.pointer_up()
  tab.click("Arrange")
  wait(4s)
  expect tab.count(css("#panel")) == 0
  expect is_painted(tab, under_panel) and not is_painted(tab, stem)
}

test "a visit to the panel leaves the view of the table as it was" {
  set_time_limit(2m)
  tab = open_samples()
  (width, height) = each((1280, 800), (390, 844))
  tab.resize(width, height)
  tab.set_reduced_motion(true)

  // The peacock then overhangs the top, so a view that was fitted afresh would draw back.
  tab.click("Move")
  stroke(tab, [at(-55, 290), at(-55, 0)])
  wait(2s)
  before = painted_pixels(tab, F64(width) / 12)
  for view_name in ["Fan", "Feathers"] {
    tab.click(role(:tab, view_name))
    wait(2500ms)
  }

  expect before.size > 10 and painted_pixels(tab, F64(width) / 12) == before
}
