import json
import test_tabs { BrowserTab, css, in_row, role, wait }
import ./arranging { dyes, enter, is_automatic, open_panel, send, settings }
import ./hand { totals }
import ./samples { sample_design }

with test_tabs

const at_first = "Flamingo | Swan | Peacock, Blue jay, Pheasant | -"

fn picture_colors(tab: BrowserTab, dye: Str) -> List<test_tabs.TestColor> {
  wait(6s)
  colors = List.filled_by(13, i => tab.color_at(in_row(dye, css("canvas")), 4.0 * F64(i) + 1.0, 22))
  colors.filter(color => color.a > 60)
}

test "each feather has its dye, its kind and a picture, which follows another tab's change" {
  set_time_limit(2m)
  tab = open_panel()
  expect dyes(tab) == at_first
  expect tab.texts(css(".feather small"))
    == ["Ostrich plume", "Soft feather"] + List<Text>.filled(3, "Sleek quill")
  pinks = picture_colors(tab, "Flamingo")
  expect pinks.size > 3 and pinks.all(color => color.r > color.b)
  tab.store(:local, "design", json.encode(sample_design()).replace("flamingo", "orchid"))
  purples = picture_colors(tab, "Orchid")
  expect purples.size > 3 and purples.all(color => color.r < color.b)
}

test "by keyboard, the focus stays on a feather that's moved" {
  set_time_limit(2m)
  tab = open_panel()
  for (button, after) in [
    ("Later", "Flamingo | Swan | Blue jay, Peacock, Pheasant | -"),
    ("Later", "Flamingo | Swan | Blue jay, Pheasant, Peacock | -"),
    ("Back", "Flamingo, Peacock | Swan | Blue jay, Pheasant | -"),
    ("Earlier", "Peacock, Flamingo | Swan | Blue jay, Pheasant | -"),
    ("Aside", "Flamingo | Swan | Blue jay, Pheasant | Peacock"),
    ("Middle", "Flamingo | Swan, Peacock | Blue jay, Pheasant | -"),
  ] {
    tab.press_in(in_row("Peacock", button), "enter")
    expect dyes(tab) == after and tab.is_focused(in_row("Peacock", button))
  }

  for _ in 0..6 { tab.press("ctrl+z") }
  expect dyes(tab) == at_first and tab.is_disabled("Undo")
}

test "a feather can't go past an end of its tier, and isn't sent where it already is" {
  set_time_limit(2m)
  tab = open_panel()
  for (dye, button) in [("Peacock", "Earlier"), ("Pheasant", "Later"), ("Peacock", "Front")] {
    tab.press_in(in_row(dye, button), "enter")
  }

  expect dyes(tab) == at_first and is_automatic(tab) and tab.is_disabled("Undo")
}

test "a feather's handle takes it to any place, by a drag or by keys, in one step" {
  set_time_limit(2m)
  tab = open_panel()
  tab.set_frame_rate(5)
  handle = "Move Blue jay sleek quill"
  if each(true, false) {
    tab.drag(handle, css(".part[aria-label=Middle] .heading"))
  } else {
    tab.focus(handle)
    for key in ["space", "up", "left", "space"] { tab.press(key) }
    expect tab.is_focused(handle)
  }

  expect dyes(tab) == "Flamingo | Blue jay, Swan | Peacock, Pheasant | -"
  tab.click("Undo")
  expect dyes(tab) == at_first and tab.is_disabled("Undo")
}

test "an empty tier keeps its settings, and other tabs follow" {
  set_time_limit(2m)
  (first, second) = (open_panel(), open_panel())
  enter(first, "Back ribs", "20")
  send(second, "Flamingo", "Aside")
  expect first.name_of(css(".stage canvas")) == "A fan made from 4 feathers"
  expect first.is_disabled("Undo") and settings(first, "Back") == "20 150 50"
  send(first, "Swan", "Back")
  expect dyes(second) == "Swan | - | Peacock, Blue jay, Pheasant | Flamingo"
  expect settings(second, "Back") == "20 150 50" and settings(second, "Middle") == "11 150 39"
  expect totals(second) == "5 feathers · 1,824 barbs"
}

test "on a phone, a feather that's moved is kept in sight" {
  set_time_limit(2m)
  tab = open_panel()
  tab.resize(390, 700)
  for button in ["Later", "Later", "Back", "Aside"] {
    tab.press_in(in_row("Peacock", button), "enter")
    (focus, shown) = (tab.bounding_box(css(":focus")), tab.bounding_box(css(".parts")))
    expect shown.y <= focus.y and focus.y + focus.height <= shown.y + shown.height
  }
}
