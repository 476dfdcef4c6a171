import json
import math { pi }
import test_tabs { BrowserTab, css, role, wait }
import ./hand { at, draw_quill, hold_along, is_painted, open_studio, totals }
import ./camera { Camera }
import ./design { Design }
import ./fan { extent_of }
import ./feather { Feather }
import ./layout { Grip }
import ./shaft { Shaft }
import ./workbench { table_with }

with test_tabs

// With the panel folded away, the fan is in the middle of the canvas.
fn show_fan_alone(tab: BrowserTab) {
  tab.click(role(:tab, "Fan"))
  tab.click("Arrange")
}

fn open_fan() -> BrowserTab {
  tab = open_studio()
  draw_quill(tab)
  show_fan_alone(tab)
  wait(1500ms)
  tab
}

// Whether there are feathers above, to the right of, below and to the left of the middle.
fn compass(tab: BrowserTab) -> List<Bool> {
  [at(40, -200), at(200, 40), at(-40, 250), at(-200, 40)].map(point => is_painted(tab, point))
}

test "one feather spreads into a whole fan, and goes back to where it lay" {
  set_time_limit(2m)
  tab = open_fan()
  expect compass(tab) == [true, true, false, true]
  tab.click(role(:tab, "Feathers"))
  wait(1500ms)
  expect is_painted(tab, at(-240, 0)) and not is_painted(tab, at(40, -200))
  expect totals(tab) == "1 feather · 400 barbs"
}

test "the Whirl button turns the fan upside down on its way round" {
  set_time_limit(2m)
  tab = open_fan()
  tab.click("Whirl")
  wait(300ms)
  expect not compass(tab)[0] and compass(tab)[2]
  wait(8s)
  expect compass(tab) == [true, true, false, true]
}

// Whether there's paint at this distance from the pivot, at about this angle clockwise from the
// fan's middle rib.
fn is_painted_in_fan(tab: BrowserTab, turned: Whirl, distance: F64, angle: F64) -> Bool {
  box = tab.bounding_box(css(".stage canvas"))
  grip = Grip(Camera(at(box.width, box.height), Design()), extent_of(Design()), turned, 1)
  [-0.03, 0.0, 0.03].any(aside => {
    direction = Point.toward(grip.angle + angle + aside - pi / 2)
    is_painted(tab, grip.pivot + direction * (distance * grip.scale))
  })
}

// In still air, the outermost ribs are at -1.3 and 1.3. One of the two is mirrored.
fn outline(tab: BrowserTab, turned: Whirl) -> List<Bool> {
  [-1.75, -1.3, 1.3, 1.75].map(angle => is_painted_in_fan(tab, turned, 340, angle))
}

test "the air of a whirl sweeps the plumes back on the canvas, and they straighten as it stops" {
  set_time_limit(2m)
  tab = open_studio()

  // With no breeze, only the whirl can move them.
  tab.set_reduced_motion(true)
  plume = Feather.grow(1, Shaft.through([at(-380, 0), at(380, 0)]), 1)
  tab.store(:local, "design", json.encode(table_with(plume)))
  show_fan_alone(tab)
  wait(1500ms)
  expect outline(tab, Whirl()) == [false, true, true, false]

  // A second whirl says which way the page's fan should point, and its handle shows that it does.
  var turned = Whirl()
  turned.flick()
  for _ in 0..5 { turned.advance(0.1) }
  tab.click("Whirl")
  wait(500ms)
  expect is_painted_in_fan(tab, turned, 120, pi)
  expect outline(tab, turned) == [true, true, false, false]
  wait(8s)
  expect outline(tab, Whirl()) == [false, true, true, false]
}

test "dragging swings the fan and draws nothing, and letting go rights it" {
  set_time_limit(2m)
  tab = open_fan()
  hold_along(tab, [at(0, -100), at(300, 175)])
  wait(1s)
  expect compass(tab)[1] and not compass(tab)[3]
  tab.pointer_up()
  wait(4s)
  expect compass(tab) == [true, true, false, true]
  expect totals(tab) == "1 feather · 400 barbs"
}

test "with no feathers there's nothing to whirl" {
  tab = open_studio()
  tab.click(role(:tab, "Fan"))
  wait(1s)
  expect tab.is_disabled("Whirl") and tab.has_text(css("#hint"), "A fan needs feathers")
}

test "a fan of looped plumes isn't cut off at the foot of the canvas" {
  set_time_limit(2m)
  tab = open_studio()
  ring = List.filled_by(60, i => Point.toward(F64(i) / 9) * 60)
  tab.store(:local, "design", json.encode(table_with(Feather.grow(1, Shaft.through(ring), 1))))
  show_fan_alone(tab)
  wait(2s)
  expect is_painted(tab, at(-150, 0)) and is_painted(tab, at(150, 0))
  expect not List.filled_by(13, i => at(50.0 * F64(i - 6), 318)).any(it => is_painted(tab, it))
}

test "pressing the handle's jewel and pulling straight up doesn't turn the fan over" {
  set_time_limit(2m)
  tab = open_fan()
  hold_along(tab, [at(0, 180), at(1, 130)])
  wait(1500ms)
  expect compass(tab) == [true, true, false, true]
}

test "a pull away from the pivot turns nothing, wherever on the jewel it starts" {
  set_time_limit(3m)
  tab = open_studio()

  // The camera draws back to a feather that lies far out, but the fan is shown at the same size.
  base = at(each(0.0, 2000.0), 0)
  quill = Feather.grow(1, Shaft.through([base, base + at(300, 0)]), 0)
  tab.store(:local, "design", json.encode(table_with(quill)))
  show_fan_alone(tab)
  wait(1500ms)
  pivot = at(0, 176)
  for start in 0..5 {
    for end in [-0.5, -2.5] {
      (press, pull) = (Point.toward(1.3 * F64(start)), Point.toward(end))
      hold_along(tab, [pivot + press * 4 * F64(start), pivot + pull * 40, pivot + pull * 90])
      wait(300ms)
      expect is_painted_in_fan(tab, Whirl(), 120, pi)
      tab.pointer_up()
    }
  }
}
