import test_tabs { css }
import ./hand { open_studio, totals }

with test_tabs

test "a second finger is ignored, and an interrupted stroke is dropped" {
  tab = open_studio()
  tab.finger_down(css(".stage canvas"), 400, 300)
  tab.finger_move(css(".stage canvas"), 600, 300)
  tab.finger_down(css(".stage canvas"), 400, 500, finger: 2)
  tab.finger_move(css(".stage canvas"), 900, 500, finger: 2)
  tab.finger_up(finger: 2)
  expect totals(tab) == "1 feather · 200 barbs"
  tab.cancel_touch()
  expect totals(tab) == "0 feathers · 0 barbs"
}
