// Each tool, tried on the page.
import math { pi }
import test_tabs { BrowserTab, css, wait }
import ./hand {
  at, color_at, crook, draw_quill, hold_along, is_painted, near_tip_of, open_samples, open_studio,
  point_at, saved_design, stroke, totals,
}
import ./point { Point }
import ./samples { sample_design }

with test_tabs

// The numbers on the label.
data Counts { barbs: Int, clumps: Int, gaps: Int }

fn counts(tab: BrowserTab) -> Counts {
  numbers = tab.texts(css("#counts"))[0].words().list().filter_map(word => word.to_int())
  Counts { barbs: numbers[0], clumps: numbers[1], gaps: numbers[2] }
}

// Whether the table shows through the quill's right vane, near its middle.
fn has_hole(tab: BrowserTab) -> Bool {
  wait(1500ms)
  not List.filled_by(10, i => at(45.0 + 3.0 * F64(i), 42)).all(point => is_painted(tab, point))
}

test "a split shows on the canvas and the label, and preening zips it up" {
  set_time_limit(2m)
  tab = open_studio()
  draw_quill(tab)
  whole = counts(tab)
  expect whole.gaps == 0 and not has_hole(tab)

  tab.click("Split")
  stroke(tab, [at(60, 42)])
  expect counts(tab) == Counts { barbs: 400, clumps: whole.clumps + 1, gaps: 1 } and has_hole(tab)
  expect tab.count(css("aside rect")) == whole.clumps + 1

  // The barb under the needle grows at about x = 15, which is barb 90 of 200.
  top_clump = css(`[aria-label="Clumps of the right vane"] rect:last-of-type`)
  expect 87 <= (tab.attribute(top_clump, "x")?.to_int() else 0) <= 94

  tab.click("Preen")
  stroke(tab, [at(-100, 20), at(200, 20)])
  expect counts(tab) == whole and not has_hole(tab)
}

test "stroking backward ruffles a feather and loses no barbs" {
  set_time_limit(2m)
  tab = open_studio()
  draw_quill(tab)
  whole = counts(tab)
  tab.click("Preen")
  stroke(tab, [at(200, 0), at(-100, 0)])
  ruffled = counts(tab)
  expect ruffled.barbs == 400 and ruffled.gaps > 30 and has_hole(tab)
  expect ruffled.clumps == whole.clumps + ruffled.gaps and tab.count(css(".ruffled")) > 30
  stroke(tab, [at(-200, 0), at(260, 0)])
  expect counts(tab) == whole and tab.count(css(".ruffled")) == 0
}

test "one stroke mends a crook, and a second adds no step to Undo" {
  set_time_limit(2m)
  tab = open_studio()
  stroke(tab, crook(40, pi))
  drawn = counts(tab)
  expect drawn.gaps > 0
  tab.click("Preen")
  for _ in 0..2 {
    stroke(tab, crook(40, pi))
    expect counts(tab) == Counts { barbs: drawn.barbs, clumps: drawn.clumps - drawn.gaps, gaps: 0 }
    expect tab.count(css(".ruffled")) == 0
  }

  tab.click("Undo")
  expect counts(tab) == drawn
}

test "the other tools do nothing on the bare table" {
  set_time_limit(2m)
  tab = open_studio()
  draw_quill(tab)
  whole = counts(tab)
  for tool in ["Preen", "Split", "Bend", "Move", "Copy", "Pluck"] {
    tab.click(tool)
    stroke(tab, [at(100, 200), at(0, 200)])
  }

  expect counts(tab) == whole
  tab.click("Undo")
  expect totals(tab) == "0 feathers · 0 barbs"
}

test "a slight bend holds, and a tight one opens gaps that outlast it" {
  set_time_limit(2m)
  tab = open_studio()
  draw_quill(tab)
  tab.click("Bend")
  hold_along(tab, [at(255, 0), at(250, 50)])
  expect counts(tab).gaps == 0
  point_at(tab, at(60, 230))
  bent = counts(tab)
  wait(1500ms)
  expect bent.barbs == 400 and bent.gaps >= 3
  expect is_painted(tab, at(90, 170)) and not is_painted(tab, at(255, 0))
  point_at(tab, at(255, 0))
  tab.pointer_up()
  expect counts(tab) == bent
}

test "a feather that's moved follows the hand, but can't leave the table" {
  set_time_limit(2m)
  tab = open_studio()
  draw_quill(tab)
  tab.click("Move")
  stroke(tab, [at(0, 0), at(50, 150)])
  wait(1500ms)
  expect is_painted(tab, at(-190, 150)) and not is_painted(tab, at(0, 0))
  stroke(tab, [at(50, 150), at(50, 400)])
  wait(300ms)
  expect is_painted(tab, at(50, 305))
}

test "a feather that's pushed over the edge by its base is brought back into the picture" {
  set_time_limit(2m)
  tab = open_studio()
  stroke(tab, [at(0, 100), at(0, -200)])
  tab.click("Move")
  stroke(tab, [at(0, 98), at(0, -350)])
  wait(1500ms)
  expect [-280.0, -250.0, -220.0].all(y => is_painted(tab, at(5, y)))
}

test "plucking takes only the uppermost feather" {
  set_time_limit(2m)
  tab = open_studio()
  draw_quill(tab)
  stroke(tab, [at(0, 100), at(0, -100)])
  expect totals(tab) == "2 feathers · 600 barbs"
  tab.click("Pluck")
  stroke(tab, [at(0, 0), at(100, 0)])
  expect totals(tab) == "1 feather · 400 barbs"
}

test "a corner in a stroke opens gaps on its outside" {
  set_time_limit(2m)
  tab = open_studio()
  stroke(tab, [at(-300, 0), at(0, 0), at(0, 200)])
  wait(2s)
  expect 2 <= counts(tab).gaps <= 5
  outside =
    List.filled_by(10, i => at(45, -40.0 + 8.0 * F64(i))).map(point => is_painted(tab, point))
  expect outside.has(true) and outside.has(false)
}

test "a peacock feather has its eye, and choosing a dye goes back to drawing" {
  set_time_limit(2m)
  tab = open_studio()
  tab.click("Preen")
  expect tab.has_text(css("#hint"), "The table is bare")
  tab.click("Peacock")
  draw_quill(tab)
  wait(2s)
  (pupil, vane) = (color_at(tab, at(175, 8)), color_at(tab, at(0, 8)))

  // The pupil is navy, though a little green shows at the edge of each barb.
  expect pupil.g < pupil.b < 100 and vane.g > 2 * pupil.g
}

// Ember shades from red at the base to yellow at the tip, so its green shows the barbs' order.
test "a curled and ruffled feather is painted from base to tip" {
  set_time_limit(2m)
  tab = open_studio()
  tab.click("Ember")
  line = crook(80, pi)
  stroke(tab, line)
  tab.click("Preen")
  stroke(tab, line.reversed())
  wait(2s)
  expect tab.count(css(".ruffled")) == counts(tab).clumps
  greens = [at(10, 70), at(10, -40), at(80, -170), at(150, -80), at(150, -10)].map(point => {
    expect is_painted(tab, point)
    color_at(tab, point).g
  })

  for i in 1..greens.size { expect greens[i - 1] < greens[i] }
}

test "a feather that's moved ends up on top" {
  set_time_limit(2m)
  tab = open_studio()
  draw_quill(tab)
  stroke(tab, [at(0, 100), at(0, -100)])
  tab.click("Move")
  stroke(tab, [at(-200, 0), at(-180, 0)])
  tab.click("Pluck")
  stroke(tab, [at(0, 0)])
  expect totals(tab) == "1 feather · 200 barbs"
}

fn chosen_tool(tab: BrowserTab) -> Text { tab.texts(css(".tool[aria-pressed=true]")).join("") }

test "choosing a dye leaves Copy chosen, and with any other tool it chooses Draw" {
  set_time_limit(2m)
  tab = open_samples()
  tools = tab.texts(css(".tool"))
  expect tools == ["Draw", "Preen", "Split", "Bend", "Move", "Copy", "Pluck"]
  for tool in tools {
    tab.click(tool)
    tab.click("Ember")
    expect chosen_tool(tab) == if tool == "Copy" { "Copy" } else { "Draw" }
    expect tab.has_text(css("#hint"), "lay a copy") == (tool == "Copy")
  }
}

test "a drag with Copy copies only the feather that it starts on" {
  set_time_limit(2m)
  tab = open_samples()
  tab.click("Copy")
  across = ["Flamingo", "Peacock", "Blue jay", "Pheasant"].map(dye => near_tip_of(dye))
  stroke(tab, [at(380, 250)] + across)
  expect totals(tab) == "5 feathers · 1,824 barbs" and tab.is_disabled("Undo")
  stroke(tab, [near_tip_of("Swan")] + across)
  expect tab.texts(css("aside h2")) == ["Soft feather"]
  feathers = saved_design(tab).feathers
  expect feathers.size == 6 and feathers[..5] == sample_design().feathers
  expect feathers[5].kind() == :soft and feathers[5].shaft.base == at(85, 295)
}

test "where feathers overlap, the uppermost is copied" {
  set_time_limit(2m)
  tab = open_studio()
  draw_quill(tab)
  stroke(tab, [at(0, 100), at(0, -100)])
  tab.click("Copy")
  stroke(tab, [at(0, 0)])
  expect totals(tab) == "3 feathers · 800 barbs"
}

// The two have the same label, so it takes an Undo to tell which of them it's about.
test "the label turns to the copy, even if only the original is under the pointer" {
  set_time_limit(2m)
  tab = open_samples()
  tab.click("Copy")
  stroke(tab, [at(-225, 295)])
  expect counts(tab).barbs == 314
  tab.press("ctrl+z")
  expect counts(tab).barbs == 406
  tab.press("ctrl+shift+z")
  expect counts(tab).barbs == 314
}

// Whether there's a bar of the jay's navy on the right vane, below the crook.
fn has_bars(tab: BrowserTab, shift: Point) -> Bool {
  wait(2s)
  spine = sample_design().feathers[3].shaft.spine()
  colors =
    List.filled_by(30, i => color_at(tab, spine.at(0.35 + 0.005 * F64(i)) + shift + at(20, 0)))
  expect colors.all(color => color.a > 200)
  colors.any(color => color.r + color.g + color.b < 170)
}

test "a copy has its own dye's markings, and is preened apart from its original" {
  set_time_limit(3m)
  jay = Counts { barbs: 406, clumps: 24, gaps: 5 }
  tab = open_samples()
  tab.click("Copy")
  tab.click("Ember")
  stroke(tab, [near_tip_of("Blue jay")])
  expect counts(tab) == jay

  shift = at(500, 0)
  line = List.filled_by(41, i => sample_design().feathers[3].shaft.spine().at(F64(i) / 40) + shift)
  tab.click("Move")
  stroke(tab, [near_tip_of("Blue jay") + at(40, 0), near_tip_of("Blue jay") + shift])
  expect has_bars(tab, at(0, 0)) and not has_bars(tab, shift)
  tab.click("Preen")
  stroke(tab, line)
  mended = Counts { barbs: 406, clumps: 19, gaps: 0 }
  expect counts(tab) == mended
  point_at(tab, near_tip_of("Blue jay"))
  expect counts(tab) == jay

  tab.click("Copy")
  stroke(tab, [line[36]])
  expect totals(tab) == "7 feathers · 2,636 barbs" and counts(tab) == mended
}

test "all seven tools and all nine dyes are in sight on a phone, and big enough to tap" {
  set_time_limit(2m)
  (width, height) = each((390, 844), (844, 390), (320, 568), (568, 320))
  tab = open_samples()
  tab.resize(width, height)
  tab.click("Copy")
  boxes = tab.bounding_boxes(css(".tool, .swatch"))
  expect boxes.size == 7 + 9 and not tab.overflows_horizontally(css("html, .tray, .tool"))
  for i, box in boxes {
    expect box.x >= 0.0 and box.x + box.width <= F64(width) and box.y + box.height <= F64(height)
    expect box.width >= 24.0 and not boxes[..i].any(other => other.overlaps(box))
  }
}

// A dock that changed its height would resize the canvas, and so move the view of the table.
test "the dock is as tall for the tools as it is for the fan, on an upright tablet too" {
  set_time_limit(2m)
  tab = open_samples()
  for width in [390, 760, 761, 768, 800, 820, 1024] {
    tab.resize(width, 1024)
    height = tab.bounding_box(css(".dock")).height
    tab.press("f")
    expect tab.bounding_box(css(".dock")).height == height
    tab.press("f")
  }
}
