import json
import test_tabs { BrowserTab, css, role, wait }
import ./hand { at, clear_table, draw_quill, hold_along, open_samples, open_studio, stroke, totals }
import ./workbench { design_of }

with test_tabs

fn saved_text(feather_count: Int) -> Text {
  json.encode(design_of(List.filled(feather_count, 0.0)))
}

test "a preened feather, or a bare table, is still there after a reload" {
  set_time_limit(2m)
  tab = open_studio()
  tab.reload()
  expect totals(tab) == "0 feathers · 0 barbs"
  draw_quill(tab)
  tab.click("Preen")
  stroke(tab, [at(200, 0), at(100, 0)])
  (counts, tufts) = (tab.texts(css("#counts")), tab.count(css(".ruffled")))
  tab.reload()
  expect tufts > 0 and tab.count(css(".ruffled")) == tufts and tab.texts(css("#counts")) == counts
}

test "another tab's work ends a stroke here, and can't be undone from here" {
  set_time_limit(2m)
  tab = open_studio()
  hold_along(tab, [at(-260, 0), at(261.3, 0)])
  tab.store(:local, "design", saved_text(2))
  tab.pointer_up()
  expect totals(tab) == "2 feathers · 400 barbs" and tab.is_disabled("Undo")
}

test "two tabs add to one design" {
  set_time_limit(2m)
  first = open_studio()
  second = open_samples()
  draw_quill(first)
  draw_quill(second)
  expect totals(first) == "2 feathers · 800 barbs" and totals(second) == totals(first)
}

test "a damaged design gives way to the samples" {
  tab = open_studio()
  tab.store(:local, "design", saved_text(1).replace(`"roots":[0,`, `"roots":[999,`))
  tab.reload()
  expect totals(tab) == "5 feathers · 1,824 barbs"
}

test "the table takes 24 feathers, and says why it won't take more" {
  set_time_limit(2m)
  tab = open_studio()
  tab.store(:local, "design", saved_text(23))
  for _ in 0..2 { stroke(tab, [at(0, 100), at(100, 100)]) }
  expect totals(tab) == "24 feathers · 4,800 barbs"
  expect tab.is_visible("The table holds 24 feathers. Pluck one to make room.")
}

test "Copy says why a full table takes no more, but not for a press on the bare table" {
  set_time_limit(2m)
  tab = open_studio()
  tab.store(:local, "design", saved_text(23))
  tab.click("Copy")
  stroke(tab, [at(50, 0)])
  stroke(tab, [at(0, 200)])
  expect totals(tab) == "24 feathers · 4,800 barbs" and tab.count(css(".toast")) == 0
  stroke(tab, [at(50, 0)])
  expect tab.is_visible("The table holds 24 feathers. Pluck one to make room.")
  expect totals(tab) == "24 feathers · 4,800 barbs"
  tab.click("Undo")
  expect totals(tab) == "23 feathers · 4,600 barbs" and tab.is_disabled("Undo")
}

test "a feather that's drawn beside one with the highest id is still there after a reload" {
  set_time_limit(2m)
  tab = open_studio()
  tab.store(:local, "design", saved_text(1).replace(`"id":1,`, `"id":999999999,`))
  draw_quill(tab)
  tab.reload()
  expect totals(tab) == "2 feathers · 600 barbs"
}

const question = css("dialog h2")

test "Clear asks first, a no keeps Redo, and a yes is one step" {
  set_time_limit(2m)
  tab = open_samples()
  draw_quill(tab)
  tab.click("Undo")
  tab.click("Clear the table")
  expect tab.texts(question) == ["Clear 5 feathers from the table?"] and tab.is_focused("Cancel")
  if each(true, false) { tab.press("escape") } else { tab.click("Cancel") }
  expect tab.count(question) == 0 and totals(tab) == "5 feathers · 1,824 barbs"
  expect tab.is_disabled("Undo")
  tab.click("Redo")
  expect totals(tab) == "6 feathers · 2,224 barbs"
  clear_table(tab)
  expect totals(tab) == "0 feathers · 0 barbs"
  tab.click("Undo")
  expect totals(tab) == "6 feathers · 2,224 barbs"
}

test "shortcuts do nothing while Clear asks, wherever the focus is" {
  set_time_limit(2m)
  tab = open_studio()
  draw_quill(tab)
  tab.click("Clear the table")
  if each(false, true) {
    tab.point_at(css("dialog"), -100, 0)
    tab.pointer_down()
    tab.pointer_up()
  }

  for key in ["ctrl+z", "x", "f", "w", "?"] { tab.press(key) }
  expect tab.texts(question) == ["Clear 1 feather from the table?"]
  tab.click("Cancel")
  expect totals(tab) == "1 feather · 400 barbs"
  expect tab.texts(css(".tool[aria-pressed=true]")) == ["Draw"]
  tab.press("ctrl+z")
  expect totals(tab) == "0 feathers · 0 barbs"
}

test "Clear in the middle of a stroke counts that feather, and a no keeps it" {
  set_time_limit(2m)
  tab = open_samples()
  hold_along(tab, [at(-260, 0), at(261.3, 0)])
  tab.press_in("Clear the table", "enter")
  tab.point_at(css("dialog"), 600, 200)
  tab.pointer_up()
  expect tab.texts(question) == ["Clear 6 feathers from the table?"]
  tab.press("enter")
  expect tab.count(question) == 0 and totals(tab) == "6 feathers · 2,224 barbs"
}

test "another tab's change closes the question, and clears nothing" {
  set_time_limit(2m)
  tab = open_samples()
  tab.click("Clear the table")
  tab.store(:local, "design", saved_text(2))
  expect tab.count(question) == 0 and totals(tab) == "2 feathers · 400 barbs"
  expect tab.stored(:local, "design") == saved_text(2)
  tab.click("Clear the table")
  expect tab.texts(question) == ["Clear 2 feathers from the table?"]
}

test "a yes clears nothing if another tab's change hasn't been heard of yet" {
  set_time_limit(2m)
  tab = open_samples()
  tab.click("Clear the table")
  tab.store(:local, "design", saved_text(2), is_heard: false)
  tab.click("Clear")
  expect tab.stored(:local, "design") == saved_text(2)
  expect totals(tab) == "2 feathers · 400 barbs"
}

const lost_design = "Your saved design couldn't be read, so these are the samples."

fn open_damaged() -> BrowserTab {
  tab = open_samples()
  draw_quill(tab)
  text = tab.stored(:local, "design") else panic("a drawing is saved")
  tab.store(:local, "design", text.first_bytes(text.size - 1), is_heard: false)
  tab.reload()
  tab
}

test "the page says that a design can't be read, until the table is changed" {
  set_time_limit(2m)
  tab = open_damaged()
  tab.set_frame_rate(1)
  wait(30s)

  // A tap changes nothing.
  stroke(tab, [at(0, 200)])
  expect totals(tab) == "5 feathers · 1,824 barbs" and tab.is_visible(lost_design)
  draw_quill(tab)
  expect not tab.is_visible(lost_design)
  tab.reload()
  expect totals(tab) == "6 feathers · 2,224 barbs" and not tab.is_visible(lost_design)
}

test "even a change that can't be saved ends a lost design's message, and Undo doesn't revive it" {
  set_time_limit(2m)
  tab = open_damaged()
  tab.set_storage_full(each(false, true))
  draw_quill(tab)
  expect totals(tab) == "6 feathers · 2,224 barbs" and not tab.is_visible(lost_design)
  tab.click("Undo")
  expect totals(tab) == "5 feathers · 1,824 barbs" and not tab.is_visible(lost_design)
}

test "a lost design's message can be dismissed, and comes again if another design is lost" {
  set_time_limit(2m)
  tab = open_damaged()
  tab.click(each("OK", "Dismiss"))
  wait(1s)
  expect not tab.is_visible(lost_design)
  tab.store(:local, "design", saved_text(1))
  tab.store(:local, "design", none)
  expect tab.is_visible(lost_design)
}

test "the samples never replace a design without a word, whatever another tab leaves" {
  set_time_limit(2m)
  tab = open_samples()
  tab.store(:local, "design", saved_text(1))
  expect totals(tab) == "1 feather · 200 barbs" and not tab.is_visible(lost_design)
  broken_rule = saved_text(1).replace(`"roots":[0,`, `"roots":[999,`)
  left = each(none, some(""), some("null"), some(broken_rule))
  tab.store(:local, "design", left)

  // An open page keeps its design if the saved one is damaged, though not if that's erased.
  if left is not none {
    expect totals(tab) == "1 feather · 200 barbs" and not tab.is_visible(lost_design)
    tab.reload()
  }

  expect totals(tab) == "5 feathers · 1,824 barbs" and tab.is_visible(lost_design)
  tab.store(:local, "design", saved_text(2))
  expect totals(tab) == "2 feathers · 400 barbs" and not tab.is_visible(lost_design)
}

test "neither a first visit nor a table that was saved empty is told of as a lost design" {
  set_time_limit(2m)
  tab = open_samples()
  tab.hide()
  tab.show()
  tab.click("Clear the table")
  tab.click("Cancel")
  expect tab.count(css(".toast")) == 0
  clear_table(tab)
  tab.reload()
  expect totals(tab) == "0 feathers · 0 barbs" and tab.count(css(".toast")) == 0
}
