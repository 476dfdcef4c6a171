import test_tabs { css, role, wait }
import ./arranging { total }
import ./hand {
  at, clear_table, color_at, counts, draw_quill, in_even_moves, is_painted, open_samples,
  open_studio, open_window, stroke, totals, use_tool,
}

with test_tabs

test "README.md's example goes as it says" {
  set_time_limit(3m)
  tab = open_window()
  line = in_even_moves(at(60, 620), at(60, 300), 8)
  tab.click("Ember")
  use_tool(tab, "Draw", line)
  expect totals(tab).starts_with("6 feathers") and tab.texts(css("aside h2")) == ["Sleek quill"]
  drawn = counts(tab)
  use_tool(tab, "Preen", line.reversed())
  expect counts(tab).barbs == drawn.barbs and counts(tab).gaps > 0
  use_tool(tab, "Preen", line)
  expect counts(tab) == drawn and drawn.gaps == 0

  tab.click(role(:tab, "Fan"))
  wait(1500ms)
  beside_handle = at(-100, 230)
  expect not is_painted(tab, beside_handle)
  tab.click("Whirl")
  wait(300ms)
  expect is_painted(tab, beside_handle)
  expect total(tab) == "Total: 33 feathers"
  tab.click("Save the list")
  expect tab.downloads().map(file => file.name) == ["plume-list.csv"]
  expect tab.downloads()[0].text().lines() == [
    "Count,Dye,Kind,Length (cm)",
    "11,Flamingo,Ostrich plume,50",
    "11,Swan,Soft feather,39",
    "2,Blue jay,Sleek quill,30",
    "3,Ember,Sleek quill,30",
    "4,Peacock,Sleek quill,30",
    "2,Pheasant,Sleek quill,30",
  ]
}

test "a plume drifts, unless the device asks for less motion" {
  set_time_limit(2m)
  wants_stillness = each(false, true)
  tab = open_studio()
  tab.set_reduced_motion(wants_stillness)
  stroke(tab, [at(-100, 0), at(100, 0)], step_time: 110ms)
  wait(2s)
  fringe = [at(20, -45), at(40, -45), at(60, 45), at(80, 45)]
  before = fringe.map(point => color_at(tab, point))
  wait(1s)
  expect (fringe.map(point => color_at(tab, point)) == before) == wants_stillness
}

test "only Draw does anything on the bare table" {
  set_time_limit(2m)
  tab = open_studio()
  draw_quill(tab)
  whole = counts(tab)
  for tool in ["Preen", "Split", "Bend", "Move", "Copy", "Pluck"] {
    tab.click(tool)
    stroke(tab, [at(100, 200), at(0, 200)])
  }

  expect counts(tab) == whole
  tab.click("Undo")
  expect totals(tab) == "0 feathers · 0 barbs"
}

test "clearing and drawing are undone and redone a step at a time" {
  tab = open_samples()
  expect totals(tab) == "5 feathers · 1,824 barbs" and tab.is_disabled("Undo")
  clear_table(tab)
  expect tab.is_disabled("Clear the table")
  draw_quill(tab)

  // A tap changes nothing, so it isn't a step.
  stroke(tab, [at(0, 200)])
  tab.click("Undo")
  wait(1s)
  expect totals(tab) == "0 feathers · 0 barbs" and not is_painted(tab, at(0, 0))
  tab.click("Undo")
  expect totals(tab) == "5 feathers · 1,824 barbs"
  tab.click("Redo")
  tab.click("Redo")
  expect totals(tab) == "1 feather · 400 barbs" and tab.is_disabled("Redo")
}

test "every control fits on a phone, upright or on its side" {
  (width, height) = each((360, 700), (740, 360))
  tab = open_samples()
  tab.resize(width, height)
  for box in tab.bounding_boxes(css("button")) {
    expect box.x >= 0.0 and box.x + box.width <= F64(width) and box.y + box.height <= F64(height)
  }

  expect tab.bounding_box(css(".stage canvas")).height > 0.5 * F64(height)
}

test "the page survives being used at random" {
  set_time_limit(3m)
  tab = open_samples()
  tab.set_frame_rate(1)
  tab.run_random_steps(40)
}
