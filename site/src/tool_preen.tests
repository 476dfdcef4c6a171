// The Preen tool, tried on the page.
import math { pi }
import test_tabs { BrowserTab, css, wait }
import ./hand {
  Counts, at, color_at, counts, crook, draw_quill, has_hole, in_even_moves, is_painted, open_studio,
  open_window, stroke, use_tool,
}

with test_tabs

test "stroking backward ruffles a feather and loses no barbs" {
  set_time_limit(2m)
  tab = open_studio()
  draw_quill(tab)
  whole = counts(tab)
  tab.click("Preen")
  stroke(tab, [at(200, 0), at(-100, 0)])
  ruffled = counts(tab)
  expect ruffled.barbs == 400 and ruffled.gaps > 30 and has_hole(tab)
  expect ruffled.clumps == whole.clumps + ruffled.gaps and tab.count(css(".ruffled")) > 30
  stroke(tab, [at(-200, 0), at(260, 0)])
  expect counts(tab) == whole and tab.count(css(".ruffled")) == 0
}

test "one stroke mends a crook, and a second adds no step to Undo" {
  set_time_limit(2m)
  tab = open_studio()
  stroke(tab, crook(40, pi))
  drawn = counts(tab)
  expect drawn.gaps > 0
  tab.click("Preen")
  for _ in 0..2 {
    stroke(tab, crook(40, pi))
    expect counts(tab) == Counts { barbs: drawn.barbs, clumps: drawn.clumps - drawn.gaps, gaps: 0 }
    expect tab.count(css(".ruffled")) == 0
  }

  tab.click("Undo")
  expect counts(tab) == drawn
}

// Ember shades from red at the base to yellow at the tip, so its green shows the barbs' order.
test "a curled and ruffled feather is painted from base to tip" {
  set_time_limit(2m)
  tab = open_studio()
  tab.click("Ember")
  line = crook(80, pi)
  stroke(tab, line)
  tab.click("Preen")
  stroke(tab, line.reversed())
  wait(2s)
  expect tab.count(css(".ruffled")) == counts(tab).clumps
  greens = [at(10, 70), at(10, -40), at(80, -170), at(150, -80), at(150, -10)].map(point => {
    expect is_painted(tab, point)
    color_at(tab, point).g
  })

  for i in 1..greens.size { expect greens[i - 1] < greens[i] }
}

// Preens the peacock to its tip, and then goes 7 pixels down and some way up again, four times.
fn preen_with_slips(pixels_up: Int) -> BrowserTab {
  tab = open_window()
  var line = in_even_moves(at(585, 560), at(568, 240), 20)
  for _ in 0..4 {
    for _ in 0..7 { line.push(line[line.size - 1] + at(0, 1)) }
    for _ in 0..pixels_up { line.push(line[line.size - 1] - at(0, 1)) }
  }

  use_tool(tab, "Preen", line)
  tab
}

test "slips that are each made good ruffle nothing" {
  set_time_limit(2m)
  tab = preen_with_slips(7)
  expect counts(tab) == Counts { barbs: 406, clumps: 61, gaps: 0 } and tab.is_disabled("Undo")
}

test "slips with little way made between them add up" {
  set_time_limit(2m)
  tab = preen_with_slips(1)
  expect counts(tab).barbs == 406 and counts(tab).gaps > 0 and tab.is_enabled("Undo")
}
