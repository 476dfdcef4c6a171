// The Pluck tool, tried on the page.
import test_tabs
import ./hand { at, draw_quill, open_studio, stroke, totals }

with test_tabs

test "plucking takes only the uppermost feather" {
  set_time_limit(2m)
  tab = open_studio()
  draw_quill(tab)
  stroke(tab, [at(0, 100), at(0, -100)])
  expect totals(tab) == "2 feathers · 600 barbs"
  tab.click("Pluck")
  stroke(tab, [at(0, 0), at(100, 0)])
  expect totals(tab) == "1 feather · 400 barbs"
}
