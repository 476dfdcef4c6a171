import json
import test_tabs { css }
import ./arranging { dyes, enter, is_automatic, listed, open_panel, refusals, total }
import ./design { Design }
import ./dye { Dye }
import ./feather { Feather }
import ./workbench { design_of }

with test_tabs

test "the samples' list is shown, and saved as plume-list.csv" {
  set_time_limit(2m)
  tab = open_panel()
  expect dyes(tab) == "Flamingo | Swan | Peacock, Blue jay, Pheasant | -"
  expect tab.texts(css("#panel th")) == ["Count", "Dye", "Kind", "Length (cm)"]
  expect listed(tab) == [
    "11 Flamingo Ostrich plume 50",
    "11 Swan Soft feather 39",
    "4 Blue jay Sleek quill 30",
    "3 Peacock Sleek quill 30",
    "4 Pheasant Sleek quill 30",
  ]
  expect total(tab) == "Total: 33 feathers"
  tab.press_in("Save the list", "enter")
  expect tab.downloads().map(file => file.name) == ["plume-list.csv"]
  expect tab.downloads()[0].text().replace("\r\n", "\n") == """
    Count,Dye,Kind,Length (cm)
    11,Flamingo,Ostrich plume,50
    11,Swan,Soft feather,39
    4,Blue jay,Sleek quill,30
    3,Peacock,Sleek quill,30
    4,Pheasant,Sleek quill,30

    """
}

test "Fans multiplies the counts, and three Undos give the automatic fan" {
  set_time_limit(2m)
  tab = open_panel()
  enter(tab, "Front ribs", "8")
  enter(tab, "Front spread", "140")
  enter(tab, "Fans", "100")
  expect refusals(tab) == ["Fans must be a whole number from 1 to 99."]

  // Pressing the button leaves the field, so the file has what was typed.
  tab.type("Fans", "12")
  tab.click("Save the list")
  expect listed(tab).map(line => copy line.cut(' ').0) == ["132", "132", "24", "48", "24"]
  expect total(tab) == "Total: 360 feathers"
  expect tab.downloads()[0].text().lines()[4] == "48,Peacock,Sleek quill,30"
  for _ in 0..3 { tab.click("Undo") }
  expect is_automatic(tab) and tab.is_disabled("Undo")
  expect tab.value("Fans") == "1" and total(tab) == "Total: 33 feathers"
}

test "the longest list shows all of its 24 rows, and cuts off no number on a phone" {
  set_time_limit(2m)
  var design = Design()
  for i, feather in design_of(List.filled_by(24, i => F64(i / 8) / 2)).feathers {
    design.put(Feather { ..feather.value, dye: Dye.all[1 + i % 8] })
  }

  tab = open_panel()
  tab.store(:local, "design", json.encode(design))
  enter(tab, "Fans", "99")
  expect listed(tab).size == 24 and total(tab) == "Total: 4,455 feathers"
  for (width, height) in [(340, 700), (568, 320)] {
    tab.resize(width, height)
    expect not tab.overflows_horizontally(css(".part, .rows, .feather, .places"))
  }
}

test "Count doesn't run up against Dye" {
  set_time_limit(2m)
  (width, height) = each((1280, 800), (390, 844))
  tab = open_panel()
  tab.resize(width, height)
  words = tab.bounding_boxes(css("#panel th > :first-child"))
  expect words.size == 4 and words[1].x - (words[0].x + words[0].width) >= 16.0
}
