import test_tabs { BrowserTab, css, role, wait }
import ./hand { at, draw_quill, hold_along, is_painted, open_studio, totals }

with test_tabs

fn open_fan() -> BrowserTab {
  tab = open_studio()
  draw_quill(tab)
  tab.click(role(:tab, "Fan"))
  wait(1500ms)
  tab
}

// Whether there are feathers above, to the right of, below and to the left of the middle.
fn compass(tab: BrowserTab) -> List<Bool> {
  [at(40, -200), at(200, 40), at(-40, 250), at(-200, 40)].map(point => is_painted(tab, point))
}

test "one feather spreads into a whole fan, and goes back to where it lay" {
  set_time_limit(2m)
  tab = open_fan()
  expect compass(tab) == [true, true, false, true]
  tab.click(role(:tab, "Feathers"))
  wait(1500ms)
  expect is_painted(tab, at(-240, 0)) and not is_painted(tab, at(40, -200))
  expect totals(tab) == "1 feather · 400 barbs"
}

test "the Whirl button turns the fan upside down on its way round" {
  set_time_limit(2m)
  tab = open_fan()
  tab.click("Whirl")
  wait(300ms)
  expect not compass(tab)[0] and compass(tab)[2]
  wait(8s)
  expect compass(tab) == [true, true, false, true]
}

test "dragging swings the fan and draws nothing, and letting go rights it" {
  set_time_limit(2m)
  tab = open_fan()
  hold_along(tab, [at(0, -100), at(300, 175)])
  wait(1s)
  expect compass(tab)[1] and not compass(tab)[3]
  tab.pointer_up()
  wait(4s)
  expect compass(tab) == [true, true, false, true]
  expect totals(tab) == "1 feather · 400 barbs"
}

test "with no feathers there's nothing to whirl" {
  tab = open_studio()
  tab.click(role(:tab, "Fan"))
  wait(1s)
  expect tab.is_disabled("Whirl") and tab.has_text(css("#hint"), "A fan needs feathers")
}
