import test_tabs { BrowserTab, css, wait }
import ./hand {
  Counts, at, color_at, counts, draw_quill, near_tip_of, open_samples, open_studio, point_at,
  saved_design, stroke, totals,
}
import ./point { Point }
import ./samples { sample_design }

with test_tabs

test "a peacock feather has its eye, and choosing a dye goes back to drawing" {
  set_time_limit(2m)
  tab = open_studio()
  tab.click("Preen")
  expect tab.has_text(css("#hint"), "The table is bare")
  tab.click("Peacock")
  draw_quill(tab)
  wait(2s)
  (pupil, vane) = (color_at(tab, at(175, 8)), color_at(tab, at(0, 8)))

  // The pupil is navy, though a little green shows at the edge of each barb.
  expect pupil.g < pupil.b < 100 and vane.g > 2 * pupil.g
}

fn chosen_tool(tab: BrowserTab) -> Text { tab.texts(css(".tool[aria-pressed=true]")).join("") }

test "choosing a dye leaves Copy chosen, and with any other tool it chooses Draw" {
  set_time_limit(2m)
  tab = open_samples()
  tools = tab.texts(css(".tool"))
  expect tools == ["Draw", "Preen", "Split", "Bend", "Move", "Copy", "Pluck"]
  for tool in tools {
    tab.click(tool)
    tab.click("Ember")
    expect chosen_tool(tab) == if tool == "Copy" { "Copy" } else { "Draw" }
    expect tab.has_text(css("#hint"), "lay a copy") == (tool == "Copy")
  }
}

test "a drag with Copy copies only the feather that it starts on" {
  set_time_limit(2m)
  tab = open_samples()
  tab.click("Copy")
  across = ["Flamingo", "Peacock", "Blue jay", "Pheasant"].map(dye => near_tip_of(dye))
  stroke(tab, [at(380, 250)] + across)
  expect totals(tab) == "5 feathers · 1,824 barbs" and tab.is_disabled("Undo")
  stroke(tab, [near_tip_of("Swan")] + across)
  expect tab.texts(css("aside h2")) == ["Soft feather"]
  feathers = saved_design(tab).feathers
  expect feathers.size == 6 and feathers[..5] == sample_design().feathers
  expect feathers[5].kind() == :soft and feathers[5].shaft.base == at(85, 295)
}

test "where feathers overlap, the uppermost is copied" {
  set_time_limit(2m)
  tab = open_studio()
  draw_quill(tab)
  stroke(tab, [at(0, 100), at(0, -100)])
  tab.click("Copy")
  stroke(tab, [at(0, 0)])
  expect totals(tab) == "3 feathers · 800 barbs"
}

// The two have the same label, so it takes an Undo to tell which of them it's about.
test "the label turns to the copy, even if only the original is under the pointer" {
  set_time_limit(2m)
  tab = open_samples()
  tab.click("Copy")
  stroke(tab, [at(-225, 295)])
  expect counts(tab).barbs == 314
  tab.press("ctrl+z")
  expect counts(tab).barbs == 406
  tab.press("ctrl+shift+z")
  expect counts(tab).barbs == 314
}

// Whether there's a bar of the jay's navy on the right vane, below the crook.
fn has_bars(tab: BrowserTab, shift: Point) -> Bool {
  wait(2s)
  spine = sample_design().feathers[3].shaft.spine()
  colors =
    List.filled_by(30, i => color_at(tab, spine.at(0.35 + 0.005 * F64(i)) + shift + at(20, 0)))
  expect colors.all(color => color.a > 200)
  colors.any(color => color.r + color.g + color.b < 170)
}

test "a copy has its own dye's markings, and is preened apart from its original" {
  set_time_limit(3m)
  jay = Counts { barbs: 406, clumps: 24, gaps: 5 }
  tab = open_samples()
  tab.click("Copy")
  tab.click("Ember")
  stroke(tab, [near_tip_of("Blue jay")])
  expect counts(tab) == jay

  shift = at(500, 0)
  line = List.filled_by(41, i => sample_design().feathers[3].shaft.spine().at(F64(i) / 40) + shift)
  tab.click("Move")
  stroke(tab, [near_tip_of("Blue jay") + at(40, 0), near_tip_of("Blue jay") + shift])
  expect has_bars(tab, at(0, 0)) and not has_bars(tab, shift)
  tab.click("Preen")
  stroke(tab, line)
  mended = Counts { barbs: 406, clumps: 19, gaps: 0 }
  expect counts(tab) == mended
  point_at(tab, near_tip_of("Blue jay"))
  expect counts(tab) == jay

  tab.click("Copy")
  stroke(tab, [line[36]])
  expect totals(tab) == "7 feathers · 2,636 barbs" and counts(tab) == mended
}

test "all seven tools and all nine dyes are in sight on a phone, and big enough to tap" {
  set_time_limit(2m)
  (width, height) = each((390, 844), (844, 390), (320, 568), (568, 320))
  tab = open_samples()
  tab.resize(width, height)
  tab.click("Copy")
  boxes = tab.bounding_boxes(css(".tool, .swatch"))
  expect boxes.size == 7 + 9 and not tab.overflows_horizontally(css("html, .tray, .tool"))
  for i, box in boxes {
    expect box.x >= 0.0 and box.x + box.width <= F64(width) and box.y + box.height <= F64(height)
    expect box.width >= 24.0 and not boxes[..i].any(other => other.overlaps(box))
  }
}

// A dock that changed its height would resize the canvas, and so move the view of the table.
test "the dock is as tall for the tools as it is for the fan, on an upright tablet too" {
  set_time_limit(2m)
  tab = open_samples()
  for width in [390, 760, 761, 768, 800, 820, 1024] {
    tab.resize(width, 1024)
    height = tab.bounding_box(css(".dock")).height
    tab.press("f")
    expect tab.bounding_box(css(".dock")).height == height
    tab.press("f")
  }
}
