import json
import test_tabs { BrowserTab, css, role, wait }
import ./arranging {
  dyes, enter, is_automatic, largest_fan, listed, on_table, open_panel, refusals, send, settings,
  total,
}
import ./fan { ribs_of }
import ./hand {
  at, clear_table, draw_quill, hold_along, is_painted, near_tip_of, open_samples, saved_design,
  stroke, totals,
}
import ./samples { sample_design }

with test_tabs

const canvas = css(".stage canvas")

// The pixels of a grid over the canvas at which there's paint, measured from the window's corner.
fn painted_pixels(tab: BrowserTab, step: F64) -> List<(F64, F64)> {
  box = tab.bounding_box(canvas)
  var found = List<(F64, F64)>()
  for row in 0..(box.height / step).to_int_clamped() {
    for column in 0..(box.width / step).to_int_clamped() {
      (x, y) = (step * (F64(column) + 0.5), step * (F64(row) + 0.5))
      if tab.color_at(canvas, x, y).a > 60 { found.push((box.x + x, box.y + y)) }
    }
  }

  found
}

test "the fan makes way for the panel, and turns about its handle there" {
  set_time_limit(2m)
  tab = open_samples()
  tab.click(role(:tab, "Fan"))
  wait(1500ms)
  (under_panel, stem) = (at(330, 60), at(-192, 250))
  expect is_painted(tab, stem) and not is_painted(tab, under_panel)

  // A quarter turn clockwise takes the feathers from the left of the handle to below it.
  (left, below) = (at(-450, 60), at(-100, 230))
  expect is_painted(tab, left) and not is_painted(tab, below)
  hold_along(tab, [at(-192, -100), at(100, 155)])
  wait(1s)
  expect not is_painted(tab, left) and is_painted(tab, below)
  tab.pointer_up()
  tab.click("Arrange")
  wait(4s)
  expect tab.count(css("#panel")) == 0
  expect is_painted(tab, under_panel) and not is_painted(tab, stem)
}

test "a visit to the panel leaves the view of the table as it was" {
  set_time_limit(2m)
  tab = open_samples()
  (width, height) = each((1280, 800), (390, 844))
  tab.resize(width, height)
  tab.set_reduced_motion(true)

  // The peacock then overhangs the top, so a view that was fitted afresh would draw back.
  tab.click("Move")
  stroke(tab, [at(-55, 290), at(-55, 0)])
  wait(2s)
  before = painted_pixels(tab, F64(width) / 12)
  for view_name in ["Fan", "Feathers"] {
    tab.click(role(:tab, view_name))
    wait(2500ms)
  }

  expect before.size > 10 and painted_pixels(tab, F64(width) / 12) == before
}

test "the largest fan is all in sight, and clear of the panel" {
  set_time_limit(5m)
  (width, height) = each((1280, 800), (390, 844), (740, 360))
  tab = open_panel()
  tab.resize(width, height)
  tab.set_reduced_motion(true)
  tab.store(:local, "design", json.encode(largest_fan()))

  // Frames as slow as these repaint one picture each, and there are 48.
  tab.set_frame_rate(10)
  wait(6s)
  expect total(tab) == "Total: 141 feathers"
  expect not tab.overflows_horizontally(css("html, .parts, .feather"))

  // A fan that ran off the canvas or under the panel would paint an edge of what's left.
  (stage, panel) = (tab.bounding_box(canvas), tab.bounding_box(css("#panel")))
  room = if width > height { at(panel.x, stage.height) } else { at(stage.width, panel.y - stage.y) }
  corner = room - 1
  for i in 0..100 {
    along = corner * (F64(i) / 100)
    expect not [at(along.x, 0), at(along.x, corner.y), at(0, along.y), at(corner.x, along.y)].any(
      point => tab.color_at(canvas, point.x, point.y).a > 0
    )
  }

  expect [0.2, 0.5, 0.8].all(share => tab.color_at(canvas, share * corner.x, corner.y / 2).a > 60)
}

// The dye of each tier's middle rib, from the back.
fn middles(tab: BrowserTab) -> Text {
  ribs_of(saved_design(tab))
    .filter(rib => rib.angle == 0.0)
    .map(rib => rib.feather.dye.label)
    .join(", ")
}

test "a feather that joins a tier raises its ribs, in the same Undo step" {
  set_time_limit(2m)
  tab = open_panel()
  enter(tab, "Front ribs", "5")
  send(tab, "Swan", "Front")
  expect settings(tab, "Front") == "7 150 30" and total(tab) == "Total: 18 feathers"
  expect listed(tab)[1..] == [
    "2 Blue jay Sleek quill 30",
    "1 Peacock Sleek quill 30",
    "2 Pheasant Sleek quill 30",
    "2 Swan Soft feather 30",
  ]
  enter(tab, "Front ribs", "6")
  expect refusals(tab) == ["Ribs must be a whole number from 7 to 47."]
  tab.click("Undo")
  expect dyes(tab) == "Flamingo | Swan | Peacock, Blue jay, Pheasant | -"
  expect settings(tab, "Front") == "5 150 30"
}

test "an arranged fan outlasts a Move and a reload, and Automatic follows the table again" {
  set_time_limit(3m)
  tab = open_panel()
  send(tab, "Peacock", "Back")
  expect listed(tab)[..2] == ["5 Flamingo Ostrich plume 50", "6 Peacock Sleek quill 50"]
  send(tab, "Peacock", "Earlier")
  arranged = listed(tab)
  expect arranged == [
    "6 Flamingo Ostrich plume 50",
    "5 Peacock Sleek quill 50",
    "11 Swan Soft feather 39",
    "5 Blue jay Sleek quill 30",
    "6 Pheasant Sleek quill 30",
  ]
  expect saved_design(tab).feathers == sample_design().feathers
  on_table(tab, () => {
    tab.click("Move")
    stroke(tab, [near_tip_of("Pheasant"), near_tip_of("Pheasant") + at(40, -40)])
    tab.reload()
  })

  expect listed(tab) == arranged and middles(tab) == "Peacock, Swan, Blue jay"
  tab.click("Automatic")
  expect listed(tab)[2..]
    == ["4 Blue jay Sleek quill 30", "4 Peacock Sleek quill 30", "3 Pheasant Sleek quill 30"]
  expect middles(tab) == "Flamingo, Swan, Pheasant"
}

test "a plucked feather leaves the arrangement, and a new one goes last in its kind's tier" {
  set_time_limit(3m)
  tab = open_panel()
  send(tab, "Blue jay", "Aside")
  on_table(tab, () => {
    tab.click("Pluck")
    stroke(tab, [near_tip_of("Blue jay")])
    tab.click("Ember")
    draw_quill(tab)
  })

  expect dyes(tab) == "Flamingo | Swan | Peacock, Pheasant, Ember | -"
  expect listed(tab)[2..]
    == ["4 Ember Sleek quill 30", "3 Peacock Sleek quill 30", "4 Pheasant Sleek quill 30"]
  for _ in 0..2 { tab.click("Undo") }
  expect dyes(tab) == "Flamingo | Swan | Peacock, Pheasant | Blue jay"
  expect listed(tab)[2..] == ["5 Peacock Sleek quill 30", "6 Pheasant Sleek quill 30"]
}

test "ribs of one dye, kind and length share a row, whichever feather or tier they're from" {
  set_time_limit(3m)
  tab = open_panel()
  on_table(tab, () => {
    tab.click("Peacock")
    draw_quill(tab)
  })

  expect listed(tab).filter(row => row.contains("Peacock")) == ["7 Peacock Sleek quill 30"]
  tab.click(css(".part[aria-label=Front] li:first-child button", text: "Middle"))
  enter(tab, "Middle length", "30")
  expect listed(tab) == [
    "11 Flamingo Ostrich plume 50",
    "4 Blue jay Sleek quill 30",
    "9 Peacock Sleek quill 30",
    "4 Pheasant Sleek quill 30",
    "5 Swan Soft feather 30",
  ]
}

test "with every feather aside the fan is a bare handle, and Clear forgets that" {
  set_time_limit(3m)
  tab = open_panel()
  for dye in ["Flamingo", "Swan", "Peacock", "Blue jay", "Pheasant"] { send(tab, dye, "Aside") }
  tab.set_frame_rate(10)
  wait(1s)
  tab.set_frame_rate(1)
  expect is_painted(tab, at(-192, 250))
  expect not [at(-192, -100), at(-350, 60), at(-30, 60)].any(point => is_painted(tab, point))
  expect tab.texts(css("#hint")) == ["Every feather is set aside. Send one to a tier."]
  expect listed(tab) == [] and total(tab) == "Total: 0 feathers"
  expect tab.is_disabled("Save the list") and tab.is_disabled("Whirl")
  expect totals(tab) == "5 feathers · 1,824 barbs"
  expect saved_design(tab).feathers == sample_design().feathers

  clear_table(tab)
  on_table(tab, () => draw_quill(tab))
  expect is_automatic(tab) and dyes(tab) == "- | - | Flamingo | -"
  expect settings(tab, "Front") == "11 150 50" and listed(tab) == ["11 Flamingo Sleek quill 50"]
  for _ in 0..2 { tab.click("Undo") }
  expect dyes(tab) == "- | - | - | Flamingo, Swan, Peacock, Blue jay, Pheasant"
}

fn open_twelve_long_fans() -> BrowserTab {
  tab = open_panel()
  tab.resize(1280, 800)
  enter(tab, "Fans", "12")
  enter(tab, "Front length", "70")
  tab
}

test "Automatic forgets Fans and the lengths, and one Undo brings them back" {
  set_time_limit(2m)
  tab = open_twelve_long_fans()
  tab.click("Automatic")
  expect tab.value("Fans") == "1" and tab.value("Front length") == "30"
  expect total(tab) == "Total: 33 feathers"
  tab.click("Undo")
  expect tab.value("Fans") == "12" and tab.value("Front length") == "70"
  expect total(tab) == "Total: 396 feathers"
}

test "plucking every feather keeps the fan's settings for the next one" {
  set_time_limit(3m)
  tab = open_twelve_long_fans()
  on_table(tab, () => {
    tab.click("Pluck")
    for dye in ["Peacock", "Blue jay", "Pheasant", "Flamingo", "Swan"] {
      stroke(tab, [near_tip_of(dye)])
    }

    expect totals(tab) == "0 feathers · 0 barbs"
    tab.click("Flamingo")
    draw_quill(tab)
  })

  expect not is_automatic(tab) and listed(tab) == ["132 Flamingo Sleek quill 70"]
}

test "a saved arrangement that breaks a rule is a design that can't be read" {
  set_time_limit(2m)
  tab = open_samples()
  text = json.encode(sample_design().arranged(:send(4, :aside)))
  tab.store(:local, "design", text.replace(`"aside":[4]`, `"aside":[]`), is_heard: false)
  tab.reload()
  tab.click(role(:tab, "Fan"))
  expect tab.is_visible("Your saved design couldn't be read, so these are the samples.")
  expect is_automatic(tab) and total(tab) == "Total: 33 feathers"

  // The message stays, so it mustn't cover the panel.
  (width, height) = each((1280, 800), (390, 844), (740, 360))
  tab.resize(width, height)
  expect not tab.bounding_box(css(".toast")).overlaps(tab.bounding_box(css("#panel")))
}

test "the panel survives being used at random" {
  set_time_limit(3m)
  open_panel().run_random_steps(40)
}
