import test_tabs { css, wait }
import ./hand {
  at, clear_table, color_at, draw_quill, hold_along, is_painted, open_samples, open_studio, stroke,
  totals,
}

with test_tabs

test "a quick stroke paints a narrow feather where it was drawn" {
  tab = open_studio()
  draw_quill(tab)
  wait(2s)
  expect totals(tab) == "1 feather · 400 barbs"
  expect tab.texts(css("aside h2")) == ["Sleek quill"]
  expect [at(-240, 0), at(50, -25), at(50, 35)].all(point => is_painted(tab, point))
  expect not [at(-240, 20), at(50, -80), at(50, 80)].any(point => is_painted(tab, point))
}

test "a slow stroke paints a wide plume" {
  set_time_limit(2m)
  tab = open_studio()
  stroke(tab, [at(-260, 0), at(261.3, 0)], step_time: 110ms)
  wait(2s)
  expect tab.texts(css("aside h2")) == ["Ostrich plume"]
  expect is_painted(tab, at(50, -80)) and is_painted(tab, at(50, 80))
}

test "a tap or a twitch grows nothing, and the page says why" {
  tab = open_studio()
  stroke(tab, [at(0, 0)])
  hold_along(tab, [at(0, 0), at(30, 0)])
  wait(200ms)
  expect is_painted(tab, at(15, 0))
  tab.pointer_up()
  wait(200ms)
  expect totals(tab) == "0 feathers · 0 barbs" and not is_painted(tab, at(15, 0))
  expect tab.has_text(css("#hint"), "a longer line")
  draw_quill(tab)
  expect not tab.has_text(css("#hint"), "a longer line")
}

test "nor does a hand that shakes on the spot" {
  tab = open_studio()
  stroke(tab, List.filled_by(16, i => at(6.0 * F64(i % 2), F64(i % 3))))
  expect totals(tab) == "0 feathers · 0 barbs" and tab.has_text(css("#hint"), "a longer line")
}

test "a second finger is ignored, and an interrupted stroke is dropped" {
  tab = open_studio()
  tab.finger_down(css(".stage canvas"), 400, 300)
  tab.finger_move(css(".stage canvas"), 600, 300)
  tab.finger_down(css(".stage canvas"), 400, 500, finger: 2)
  tab.finger_move(css(".stage canvas"), 900, 500, finger: 2)
  tab.finger_up(finger: 2)
  expect totals(tab) == "1 feather · 200 barbs"
  tab.cancel_touch()
  expect totals(tab) == "0 feathers · 0 barbs"
}

test "a plume drifts, unless the device asks for less motion" {
  set_time_limit(2m)
  wants_stillness = each(false, true)
  tab = open_studio()
  tab.set_reduced_motion(wants_stillness)
  stroke(tab, [at(-100, 0), at(100, 0)], step_time: 110ms)
  wait(2s)
  fringe = [at(20, -45), at(40, -45), at(60, 45), at(80, 45)]
  before = fringe.map(point => color_at(tab, point))
  wait(1s)
  expect (fringe.map(point => color_at(tab, point)) == before) == wants_stillness
}

test "a feather takes the dye that's chosen, which shades from its base to its tip" {
  tab = open_studio()
  tab.click("Ember")
  draw_quill(tab)
  wait(2s)
  (low, high) = (color_at(tab, at(-90, 15)), color_at(tab, at(230, 12)))
  expect low.r > 150 and low.g < 70 and low.b < 70
  expect high.r > 190 and high.g > 130 and high.b < 90
}

test "clearing and drawing are undone and redone a step at a time" {
  tab = open_samples()
  expect totals(tab) == "5 feathers · 1,824 barbs" and tab.is_disabled("Undo")
  clear_table(tab)
  expect tab.is_disabled("Clear the table")
  draw_quill(tab)

  // A tap changes nothing, so it isn't a step.
  stroke(tab, [at(0, 200)])
  tab.click("Undo")
  wait(1s)
  expect totals(tab) == "0 feathers · 0 barbs" and not is_painted(tab, at(0, 0))
  tab.click("Undo")
  expect totals(tab) == "5 feathers · 1,824 barbs"
  tab.click("Redo")
  tab.click("Redo")
  expect totals(tab) == "1 feather · 400 barbs" and tab.is_disabled("Redo")
}

test "every control fits on a phone, upright or on its side" {
  (width, height) = each((360, 700), (740, 360))
  tab = open_samples()
  tab.resize(width, height)
  for box in tab.bounding_boxes(css("button")) {
    expect box.x >= 0.0 and box.x + box.width <= F64(width) and box.y + box.height <= F64(height)
  }

  expect tab.bounding_box(css(".stage canvas")).height > 0.5 * F64(height)
}

test "the page survives being used at random" {
  set_time_limit(3m)
  tab = open_samples()
  tab.set_frame_rate(1)
  tab.run_random_steps(40)
}
