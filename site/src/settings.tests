import test_tabs { BrowserTab, css, in_row, role, wait }
import ./arranging { dyes, enter, is_automatic, open_panel, refusals, settings }

with test_tabs

test "a value counts on Enter or on leaving its field, and each is one Undo step" {
  set_time_limit(2m)
  tab = open_panel()
  expect ["Back", "Middle", "Front"].map(tier => settings(tab, tier))
    == ["11 150 50", "11 150 39", "11 150 30"]
  tab.type("Front ribs", "20")
  expect tab.is_disabled("Undo") and is_automatic(tab)
  tab.press("enter")
  expect tab.is_focused("Front ribs") and not is_automatic(tab)
  tab.type("Front spread", " 140 ")
  tab.press("tab")
  tab.click("Automatic")
  expect settings(tab, "Front") == "11 150 30" and tab.is_focused("Automatic")
  for before in ["20 140 30", "20 150 30", "11 150 30"] {
    tab.click("Undo")
    expect settings(tab, "Front") == before
  }

  expect tab.is_disabled("Undo") and is_automatic(tab)
}

test "a value counts when its field is left by a press that takes the panel away" {
  set_time_limit(2m)
  (away, back) = each(("Arrange", "Arrange"), ("Feathers", "Fan"))
  tab = open_panel()
  tab.type("Back length", "70")
  if each(true, false) { tab.click(away) } else { tab.tap(away) }
  tab.click(back)
  expect settings(tab, "Back") == "11 150 70"
}

test "a value that isn't allowed changes nothing, and the page gives the range" {
  set_time_limit(2m)
  tab = open_panel()
  for typed in ["4", "48", "7.5", "", "-7", "1e1", "99999999999999999999"] {
    enter(tab, "Front ribs", typed)
    expect refusals(tab) == ["Ribs must be a whole number from 5 to 47."]
    expect settings(tab, "Front") == "11 150 30" and tab.is_disabled("Undo")

    // This is the value that it has, so it's no change either.
    enter(tab, "Front ribs", "011")
    expect refusals(tab) == [] and tab.is_disabled("Undo") and is_automatic(tab)
  }

  enter(tab, "Back spread", "181")
  tab.type("Middle length", "14")
  tab.press("tab")
  expect refusals(tab) == [
    "Spread must be a whole number from 20 to 180°.",
    "Length must be a whole number from 15 to 90 cm.",
  ]
  enter(tab, "Front ribs", "5")
  expect settings(tab, "Front") == "5 150 30" and refusals(tab) == []
}

test "typing in a field sets off no shortcut" {
  set_time_limit(2m)
  tab = open_panel()
  enter(tab, "Back ribs", "9")
  enter(tab, "Back length", "60")
  tab.click("Undo")
  tab.focus("Front ribs")
  for key in ["d", "p", "s", "b", "m", "x", "f", "w", "?", "ctrl+shift+z", "ctrl+z", "ctrl+z"] {
    tab.press(key)
    expect tab.count(role(:dialog)) == 0 and tab.is_enabled("Undo") and tab.is_enabled("Redo")
  }

  tab.press_in("Automatic", "f")
  expect not tab.is_visible("Automatic")
}

fn press(tab: BrowserTab, target: Str, by_finger: Bool) {
  if by_finger { tab.tap(target) } else { tab.click(target) }
}

test "a range stays in sight when its field is left by sending a feather to that tier" {
  set_time_limit(2m)
  tab = open_panel()
  tab.type("Back ribs", "48")
  press(tab, in_row("Swan", "Back"), each(true, false))
  expect dyes(tab) == "Flamingo, Swan | - | Peacock, Blue jay, Pheasant | -"
  expect settings(tab, "Back") == "11 150 50"
  wait(2s)
  expect tab.screen().contains(" to 47.")
  tab.click("Undo")
  expect is_automatic(tab) and tab.is_disabled("Undo")
}

test "a range stays in sight when its field is left by a press that takes the panel away" {
  set_time_limit(2m)
  (away, back, width, height) = each(
    ("Feathers", "Fan", 1280, 800),
    ("Arrange", "Arrange", 1280, 800),
    ("Arrange", "Arrange", 390, 844),
  )
  tab = open_panel()
  tab.resize(width, height)
  for (typed, spread) in [("120", "120"), ("200", "150")] {
    tab.type("Front spread", typed)
    press(tab, away, width < 1000)
    wait(2s)
    expect tab.count(css("#panel")) == 0
    expect tab.screen().contains("from 20 to 180") == (typed == "200")
    tab.click(back)
    expect tab.value("Front spread") == spread and is_automatic(tab) == (typed == "200")
    if typed == "120" { tab.click("Undo") }
  }
}

// Types a value that no setting allows, leaves the field, and sees the range for a good while
// after.
fn expect_range_after(tab: BrowserTab, field: Str, range: Str, leave: fn()) {
  tab.type(role(:field, field), "200")
  leave()
  wait(4s)
  expect tab.screen().contains(range)
}

test "whatever is pressed to leave any field, a refused value's range can still be read" {
  set_time_limit(3m)
  (field, range, target) = each(
    ("Back ribs", "to 47", "Automatic"),
    ("Back spread", "to 180", "Undo"),
    ("Back length", "to 90", "Redo"),
    ("Middle ribs", "to 47", "Clear the table"),
    ("Middle spread", "to 180", "Whirl"),
    ("Middle length", "to 90", "Arrange"),
    ("Front ribs", "to 47", "Feathers"),
    ("Front spread", "to 180", "Shortcuts"),
    ("Front length", "to 90", "Fans"),
    ("Fans", "to 99", "Save the list"),
  )
  tab = open_panel()
  for length in ["60", "70"] { enter(tab, "Back length", length) }
  tab.click("Undo")
  expect_range_after(tab, field, range, () => press(tab, target, each(true, false)))
}

test "a refused value's range can be read after a row is dragged to its tier, raising the ribs" {
  set_time_limit(3m)
  tab = open_panel()
  enter(tab, "Back ribs", "1")
  handle = "Move Swan soft feather"
  expect_range_after(tab, "Back ribs", "to 47", () => {
    if each(true, false) {
      tab.drag(handle, "Move Flamingo ostrich plume")
    } else {
      tab.finger_down(handle, 5, 5)
      tab.finger_move("Move Flamingo ostrich plume", 5, 5)
      tab.finger_up()

      // A finger's drag leaves the focus, and what was typed, in the field.
      expect tab.is_focused("Back ribs") and tab.value("Back ribs") == "200"
      tab.tap("Whirl")
    }
  })

  expect dyes(tab).contains("| - |") and settings(tab, "Back") == "3 150 50"
}

test "refused values share one message, and each leaves it once it's put right or has been read" {
  set_time_limit(2m)
  (ribs, fans) =
    ("Back ribs must be a whole number from 1 to 47.", "Fans must be a whole number from 1 to 99.")
  tab = open_panel()
  enter(tab, "Back ribs", "48")
  wait(9s)
  for field in ["Back ribs", "Fans"] { enter(tab, field, "100") }
  wait(5s)
  expect tab.is_visible("{ribs} {fans}") and tab.count(css(".toast")) == 1
  enter(tab, "Back ribs", "47")
  wait(1s)
  expect tab.is_visible(fans) and not tab.screen().contains(ribs)
  wait(11s)
  expect tab.count(css(".toast")) == 0
}

// It comes as the press begins, so it would take the press from a control that it covered.
test "the message covers no control, whatever the window's size" {
  set_time_limit(3m)
  tab = open_panel()
  for (width, height) in [(1280, 800), (800, 1280), (390, 844), (320, 568), (740, 360)] {
    tab.resize(width, height)
    enter(tab, "Front spread", "200")
    wait(1s)
    toast = tab.bounding_box(css(".toast"))
    expect toast.x >= 0.0 and toast.y >= 0.0
    expect not tab.bounding_boxes(css("header button, .dock button, #panel"))
      .any(it => it.overlaps(toast))
  }
}
