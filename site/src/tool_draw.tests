// The Draw tool, tried on the page.
import test_tabs { css, wait }
import ./hand {
  at, color_at, counts, draw_quill, hold_along, in_even_moves, is_painted, open_studio, open_window,
  stroke, totals, use_tool,
}

with test_tabs

test "a quick stroke paints a narrow feather where it was drawn" {
  tab = open_studio()
  draw_quill(tab)
  wait(2s)
  expect totals(tab) == "1 feather · 400 barbs"
  expect tab.texts(css("aside h2")) == ["Sleek quill"]
  expect [at(-240, 0), at(50, -25), at(50, 35)].all(point => is_painted(tab, point))
  expect not [at(-240, 20), at(50, -80), at(50, 80)].any(point => is_painted(tab, point))
}

test "a slow stroke paints a wide plume" {
  set_time_limit(2m)
  tab = open_studio()
  stroke(tab, [at(-260, 0), at(261.3, 0)], step_time: 110ms)
  wait(2s)
  expect tab.texts(css("aside h2")) == ["Ostrich plume"]
  expect is_painted(tab, at(50, -80)) and is_painted(tab, at(50, 80))
}

test "a tap or a twitch grows nothing, and the page says why" {
  tab = open_studio()
  stroke(tab, [at(0, 0)])
  hold_along(tab, [at(0, 0), at(30, 0)])
  wait(200ms)
  expect is_painted(tab, at(15, 0))
  tab.pointer_up()
  wait(200ms)
  expect totals(tab) == "0 feathers · 0 barbs" and not is_painted(tab, at(15, 0))
  expect tab.has_text(css("#hint"), "a longer line")
  draw_quill(tab)
  expect not tab.has_text(css("#hint"), "a longer line")
}

test "a hand that shakes on the spot grows nothing, and the page says why" {
  tab = open_studio()
  stroke(tab, List.filled_by(16, i => at(6.0 * F64(i % 2), F64(i % 3))))
  expect totals(tab) == "0 feathers · 0 barbs" and tab.has_text(css("#hint"), "a longer line")
}

test "on a laptop, a stroke of 60 pixels is too short, and one of 80 grows a feather" {
  set_time_limit(2m)
  tab = open_window()
  use_tool(tab, "Draw", in_even_moves(at(100, 620), at(100, 560), 10))
  expect totals(tab) == "5 feathers · 1,824 barbs" and tab.has_text(css("#hint"), "a longer line")
  use_tool(tab, "Draw", in_even_moves(at(100, 620), at(100, 540), 10))
  expect totals(tab) == "6 feathers · 2,024 barbs" and counts(tab).barbs == 200
}

test "on a phone, where a pixel covers more, a stroke of 60 pixels grows a feather" {
  set_time_limit(2m)
  tab = open_window(width: 390, height: 844)
  use_tool(tab, "Draw", in_even_moves(at(200, 620), at(200, 560), 10))
  expect totals(tab) == "6 feathers · 2,024 barbs" and counts(tab).barbs == 200
}

test "a feather takes the dye that's chosen, which shades from its base to its tip" {
  tab = open_studio()
  tab.click("Ember")
  draw_quill(tab)
  wait(2s)
  (low, high) = (color_at(tab, at(-90, 15)), color_at(tab, at(230, 12)))
  expect low.r > 150 and low.g < 70 and low.b < 70
  expect high.r > 190 and high.g > 130 and high.b < 90
}

test "a corner in a stroke opens gaps on its outside" {
  set_time_limit(2m)
  tab = open_studio()
  stroke(tab, [at(-300, 0), at(0, 0), at(0, 200)])
  wait(2s)
  expect 2 <= counts(tab).gaps <= 5
  outside =
    List.filled_by(10, i => at(45, -40.0 + 8.0 * F64(i))).map(point => is_painted(tab, point))
  expect outside.has(true) and outside.has(false)
}
