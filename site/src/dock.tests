import test_tabs { BrowserTab, css, wait }
import ./hand { at, color_at, draw_quill, open_samples, open_studio }

with test_tabs

test "a peacock feather has its eye, and choosing a dye goes back to drawing" {
  set_time_limit(2m)
  tab = open_studio()
  tab.click("Preen")
  expect tab.has_text(css("#hint"), "The table is bare")
  tab.click("Peacock")
  draw_quill(tab)
  wait(2s)
  (pupil, vane) = (color_at(tab, at(175, 8)), color_at(tab, at(0, 8)))

  // The pupil is navy, though a little green shows at the edge of each barb.
  expect pupil.g < pupil.b < 100 and vane.g > 2 * pupil.g
}

fn chosen_tool(tab: BrowserTab) -> Text { tab.texts(css(".tool[aria-pressed=true]")).join("") }

test "choosing a dye leaves Copy chosen, and with any other tool it chooses Draw" {
  set_time_limit(2m)
  tab = open_samples()
  tools = tab.texts(css(".tool"))
  expect tools == ["Draw", "Preen", "Split", "Bend", "Move", "Copy", "Pluck"]
  for tool in tools {
    tab.click(tool)
    tab.click("Ember")
    expect chosen_tool(tab) == if tool == "Copy" { "Copy" } else { "Draw" }
    expect tab.has_text(css("#hint"), "lay a copy") == (tool == "Copy")
  }
}

test "all seven tools and all nine dyes are in sight on a phone, and big enough to tap" {
  set_time_limit(2m)
  (width, height) = each((390, 844), (844, 390), (320, 568), (568, 320))
  tab = open_samples()
  tab.resize(width, height)
  tab.click("Copy")
  boxes = tab.bounding_boxes(css(".tool, .swatch"))
  expect boxes.size == 7 + 9 and not tab.overflows_horizontally(css("html, .tray, .tool"))
  for i, box in boxes {
    expect box.x >= 0.0 and box.x + box.width <= F64(width) and box.y + box.height <= F64(height)
    expect box.width >= 24.0 and not boxes[..i].any(other => other.overlaps(box))
  }
}

// A dock that changed its height would resize the canvas, and so move the view of the table.
test "the dock is as tall for the tools as it is for the fan, on an upright tablet too" {
  set_time_limit(2m)
  tab = open_samples()
  for width in [390, 760, 761, 768, 800, 820, 1024] {
    tab.resize(width, 1024)
    height = tab.bounding_box(css(".dock")).height
    tab.press("f")
    expect tab.bounding_box(css(".dock")).height == height
    tab.press("f")
  }
}
