// The Copy tool, tried on the page: first on the table, and then in the fan.
import test_tabs { BoundingBox, BrowserTab, css, wait }
import ./arranging { dyes, is_automatic, listed, on_table, open_panel, send, total }
import ./hand {
  Counts, at, color_at, counts, draw_quill, near_tip_of, open_samples, open_studio, point_at,
  saved_design, stroke, totals,
}
import ./point { Point }
import ./samples { sample_design }

with test_tabs

test "a drag with Copy copies only the feather that it starts on" {
  set_time_limit(2m)
  tab = open_samples()
  tab.click("Copy")
  across = ["Flamingo", "Peacock", "Blue jay", "Pheasant"].map(dye => near_tip_of(dye))
  stroke(tab, [at(380, 250)] + across)
  expect totals(tab) == "5 feathers · 1,824 barbs" and tab.is_disabled("Undo")
  stroke(tab, [near_tip_of("Swan")] + across)
  expect tab.texts(css("aside h2")) == ["Soft feather"]
  feathers = saved_design(tab).feathers
  expect feathers.size == 6 and feathers[..5] == sample_design().feathers
  expect feathers[5].kind() == :soft and feathers[5].shaft.base == at(85, 295)
}

test "where feathers overlap, the uppermost is copied" {
  set_time_limit(2m)
  tab = open_studio()
  draw_quill(tab)
  stroke(tab, [at(0, 100), at(0, -100)])
  tab.click("Copy")
  stroke(tab, [at(0, 0)])
  expect totals(tab) == "3 feathers · 800 barbs"
}

// The two have the same label, so it takes an Undo to tell which of them it's about.
test "the label turns to the copy, even if only the original is under the pointer" {
  set_time_limit(2m)
  tab = open_samples()
  tab.click("Copy")
  stroke(tab, [at(-225, 295)])
  expect counts(tab).barbs == 314
  tab.press("ctrl+z")
  expect counts(tab).barbs == 406
  tab.press("ctrl+shift+z")
  expect counts(tab).barbs == 314
}

// Whether there's a bar of the jay's navy on the right vane, below the crook.
fn has_bars(tab: BrowserTab, shift: Point) -> Bool {
  wait(2s)
  spine = sample_design().feathers[3].shaft.spine()
  colors =
    List.filled_by(30, i => color_at(tab, spine.at(0.35 + 0.005 * F64(i)) + shift + at(20, 0)))
  expect colors.all(color => color.a > 200)
  colors.any(color => color.r + color.g + color.b < 170)
}

test "a copy has its own dye's markings, and is preened apart from its original" {
  set_time_limit(3m)
  jay = Counts { barbs: 406, clumps: 24, gaps: 5 }
  tab = open_samples()
  tab.click("Copy")
  tab.click("Ember")
  stroke(tab, [near_tip_of("Blue jay")])
  expect counts(tab) == jay

  shift = at(500, 0)
  line = List.filled_by(41, i => sample_design().feathers[3].shaft.spine().at(F64(i) / 40) + shift)
  tab.click("Move")
  stroke(tab, [near_tip_of("Blue jay") + at(40, 0), near_tip_of("Blue jay") + shift])
  expect has_bars(tab, at(0, 0)) and not has_bars(tab, shift)
  tab.click("Preen")
  stroke(tab, line)
  mended = Counts { barbs: 406, clumps: 19, gaps: 0 }
  expect counts(tab) == mended
  point_at(tab, near_tip_of("Blue jay"))
  expect counts(tab) == jay

  tab.click("Copy")
  stroke(tab, [line[36]])
  expect totals(tab) == "7 feathers · 2,636 barbs" and counts(tab) == mended
}

fn copy_in(tab: BrowserTab, dye: Str, original: Str) {
  tab.press("c")
  tab.click(dye)
  stroke(tab, [near_tip_of(original)])
}

test "a copy leaves the fan automatic, and is one Undo step" {
  set_time_limit(3m)
  tab = open_panel()
  on_table(tab, () => {
    copy_in(tab, "Orchid", "Flamingo")
    expect totals(tab) == "6 feathers · 2,162 barbs"
    expect tab.texts(css("aside :is(h2, p)"))
      == ["Ostrich plume", "338 barbs · 227 clumps · 2 gaps"]
  })

  expect is_automatic(tab)
  expect dyes(tab) == "Orchid, Flamingo | Swan | Peacock, Blue jay, Pheasant | -"
  expect listed(tab)[..2] == ["6 Flamingo Ostrich plume 50", "5 Orchid Ostrich plume 50"]
  expect total(tab) == "Total: 33 feathers"
  tab.click("Undo")
  expect saved_design(tab) == sample_design() and tab.is_disabled("Undo")
}

// The label's counts, and each bar of its chart with whether it's ruffled.
fn label(tab: BrowserTab) -> (List<Text>, List<BoundingBox>, List<BoundingBox>) {
  (
    tab.texts(css("#counts")),
    tab.bounding_boxes(css("aside rect")),
    tab.bounding_boxes(css(".ruffled")),
  )
}

test "a ruffled feather's copy has its counts and its chart, and shares its row in the list" {
  set_time_limit(3m)
  tab = open_panel()
  on_table(tab, () => {
    spine = sample_design().feathers[2].shaft.spine()
    tab.click("Preen")
    stroke(tab, [spine.at(1), spine.at(0.5)])
    original = label(tab)
    expect tab.count(css(".ruffled")) > 20
    copy_in(tab, "Pheasant", "Pheasant")
    expect label(tab) == original
  })

  expect saved_design(tab).arrangement().ids_in(:tier(:front)) == [6, 5, 4, 3]
  expect dyes(tab) == "Flamingo | Swan | Pheasant, Peacock, Blue jay, Pheasant | -"
  expect listed(tab)[2..]
    == ["2 Blue jay Sleek quill 30", "4 Peacock Sleek quill 30", "5 Pheasant Sleek quill 30"]
}

test "in an arranged fan each copy follows its original, and still does after a reload" {
  set_time_limit(3m)
  tab = open_panel()
  send(tab, "Peacock", "Back")
  on_table(tab, () => {
    copy_in(tab, "Swan", "Flamingo")
    copy_in(tab, "Guinea fowl", "Peacock")
  })

  if each(false, true) { on_table(tab, () => tab.reload()) }
  expect dyes(tab) == "Flamingo, Swan, Peacock, Guinea fowl | Swan | Blue jay, Pheasant | -"
  expect listed(tab).filter(row => row.ends_with(" 50")) == [
    "3 Flamingo Ostrich plume 50",
    "2 Guinea fowl Sleek quill 50",
    "2 Peacock Sleek quill 50",
    "4 Swan Ostrich plume 50",
  ]
}

test "a copy of a feather that's aside is aside too, and stays there once that one is plucked" {
  set_time_limit(3m)
  front: List<Text> = ["5 Peacock Sleek quill 30", "6 Pheasant Sleek quill 30"]
  tab = open_panel()
  send(tab, "Blue jay", "Aside")
  on_table(tab, () => copy_in(tab, "Ember", "Blue jay"))
  expect dyes(tab) == "Flamingo | Swan | Peacock, Pheasant | Blue jay, Ember"
  expect listed(tab)[2..] == front
  on_table(tab, () => {
    tab.click("Pluck")

    // The copy covers most of the jay, but not its base.
    stroke(tab, [at(-150, 295)])
  })

  expect dyes(tab) == "Flamingo | Swan | Peacock, Pheasant | Ember" and listed(tab)[2..] == front
}
