// The Bend tool, tried on the page.
import test_tabs { wait }
import ./hand { at, counts, draw_quill, hold_along, is_painted, open_studio, point_at }

with test_tabs

test "a slight bend holds, and a tight one opens gaps that outlast it" {
  set_time_limit(2m)
  tab = open_studio()
  draw_quill(tab)
  tab.click("Bend")
  hold_along(tab, [at(255, 0), at(250, 50)])
  expect counts(tab).gaps == 0
  point_at(tab, at(60, 230))
  bent = counts(tab)
  wait(1500ms)
  expect bent.barbs == 400 and bent.gaps >= 3
  expect is_painted(tab, at(90, 170)) and not is_painted(tab, at(255, 0))
  point_at(tab, at(255, 0))
  tab.pointer_up()
  expect counts(tab) == bent
}
