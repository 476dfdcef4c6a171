import test_tabs { css, role, wait }
import ./hand { at, draw_quill, hold_along, is_painted, open_studio, point_at, totals }

with test_tabs

test "each tool's key chooses it, even from the fan" {
  tab = open_studio()
  tab.press("f")
  expect tab.is_visible("Whirl")
  for (key, tool) in [
    ("p", "Preen"), ("s", "Split"), ("b", "Bend"), ("m", "Move"), ("c", "Copy"), ("x", "Pluck"),
    ("d", "Draw"),
  ] {
    tab.press(key)
    expect tab.texts(css(".tool[aria-pressed=true]")) == [tool]
  }
}

test "Undo in the middle of a stroke takes back only that stroke" {
  set_time_limit(2m)
  tab = open_studio()
  draw_quill(tab)
  hold_along(tab, [at(0, 200), at(100, 200)])
  tab.press("ctrl+z")
  point_at(tab, at(200, 200))
  tab.pointer_up()
  expect totals(tab) == "1 feather · 400 barbs"
  tab.press("ctrl+z")
  expect totals(tab) == "0 feathers · 0 barbs"
  tab.press("ctrl+shift+z")
  expect totals(tab) == "1 feather · 400 barbs"
}

test "whirling in the middle of a stroke keeps what's drawn so far" {
  set_time_limit(2m)
  tab = open_studio()
  hold_along(tab, [at(0, 0), at(200, 0)])
  tab.press("w")
  point_at(tab, at(500, 0))
  tab.pointer_up()
  expect totals(tab) == "1 feather · 200 barbs"
  expect tab.name_of(css(".stage canvas")) == "A fan made from 1 feather"
}

test "a shortcut after a stroke draws no ring round the table, but Tab does" {
  set_time_limit(2m)
  ringed_table = css(".stage:focus-visible")
  tab = open_studio()
  tab.resize(1280, 800)
  draw_quill(tab)
  tab.press("p")
  expect tab.texts(css(".tool[aria-pressed=true]")) == ["Preen"] and tab.count(ringed_table) == 0
  tab.press("f")
  expect tab.is_visible("Whirl") and tab.count(ringed_table) == 0
  tab.press("tab")
  expect tab.texts(css(":focus-visible")) == ["Whirl"]
  tab.press("shift+tab")
  expect tab.count(ringed_table) == 1
}

test "the shortcuts can be listed" {
  tab = open_studio()
  tab.click("Shortcuts")
  expect tab.has_text(role(:dialog), "Whirl the fan")
  expect tab.texts(css("dialog dt"))[4..7] == ["Move", "Copy", "Pluck"]
  expect tab.texts(css("dialog dd"))[4..7] == ["M", "C", "X"]
  tab.press("escape")
  expect tab.count(role(:dialog)) == 0
}
