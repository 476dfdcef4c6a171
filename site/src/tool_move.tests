// The Move tool, tried on the page.
import test_tabs { wait }
import ./hand { at, draw_quill, is_painted, open_studio, stroke, totals }

with test_tabs

test "a feather that's moved follows the hand, but can't leave the table" {
  set_time_limit(2m)
  tab = open_studio()
  draw_quill(tab)
  tab.click("Move")
  stroke(tab, [at(0, 0), at(50, 150)])
  wait(1500ms)
  expect is_painted(tab, at(-190, 150)) and not is_painted(tab, at(0, 0))
  stroke(tab, [at(50, 150), at(50, 400)])
  wait(300ms)
  expect is_painted(tab, at(50, 305))
}

test "a feather that's pushed over the edge by its base is brought back into the picture" {
  set_time_limit(2m)
  tab = open_studio()
  stroke(tab, [at(0, 100), at(0, -200)])
  tab.click("Move")
  stroke(tab, [at(0, 98), at(0, -350)])
  wait(1500ms)
  expect [-280.0, -250.0, -220.0].all(y => is_painted(tab, at(5, y)))
}

test "a feather that's moved ends up on top" {
  set_time_limit(2m)
  tab = open_studio()
  draw_quill(tab)
  stroke(tab, [at(0, 100), at(0, -100)])
  tab.click("Move")
  stroke(tab, [at(-200, 0), at(-180, 0)])
  tab.click("Pluck")
  stroke(tab, [at(0, 0)])
  expect totals(tab) == "1 feather · 200 barbs"
}
