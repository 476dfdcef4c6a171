// How the view follows the feathers. Places are pixels of a window of 1280 by 800.
import json
import test_tabs { BrowserTab, css, wait }
import ./camera { Camera }
import ./design { Design }
import ./hand { at, clear_table, hold_tool, open_window, saved_design, totals, use_tool }
import ./samples { sample_design }
import ./workbench { stroked }

with test_tabs

const peacock_base = Point { x: 585, y: 640 }
const top_edge = Point { x: 585, y: 70 }
const pink_plume = Point { x: 850, y: 540 }

fn shows_paint(tab: BrowserTab, place: Point) -> Bool {
  tab.color_at(css(".stage canvas"), place.x, place.y - tab.bounding_box(css(".stage canvas")).y).a
    > 60
}

// Whether the pheasant's and the swan's tips are where they are at a first visit.
fn is_as_at_first(tab: BrowserTab) -> Bool {
  wait(2s)
  [at(145, 340), at(794, 168)].all(place => shows_paint(tab, place))
    and not [at(130, 332), at(800, 148)].any(place => shows_paint(tab, place))
}

test "the view comes in again once the feather that it drew back for is undone or plucked" {
  set_time_limit(2m)
  tab = open_window()
  expect is_as_at_first(tab)
  use_tool(tab, "Move", [peacock_base, top_edge])
  eye = at(615, 118)
  expect not is_as_at_first(tab) and shows_paint(tab, eye)
  tab.click("Undo")
  expect is_as_at_first(tab)
  tab.click("Redo")
  expect not is_as_at_first(tab) and shows_paint(tab, eye)
  use_tool(tab, "Pluck", [eye])
  expect totals(tab) == "4 feathers · 1,418 barbs" and is_as_at_first(tab)
}

test "a view that hasn't drawn back holds still when a feather is plucked" {
  set_time_limit(2m)
  tab = open_window()
  use_tool(tab, "Pluck", [pink_plume])
  expect totals(tab) == "4 feathers · 1,486 barbs" and is_as_at_first(tab)
}

// The view's pixels to a unit. It finds that by drawing a feather, so it comes last in a test.
fn measure_scale(tab: BrowserTab) -> F64 {
  use_tool(tab, "Draw", [at(700, 400), at(700, 300)])
  60.0 / (saved_design(tab).feathers.last() else panic("it grew a feather")).shaft.base.x
}

fn scale_to_fit(tab: BrowserTab, design: Design) -> F64 {
  Camera(at(1280, tab.bounding_box(css(".stage canvas")).height.round()), design).scale
}

// Where the base of the uppermost feather is, in a view that just fits the design.
fn top_base(tab: BrowserTab) -> Point {
  (box, design) = (tab.bounding_box(css(".stage canvas")), saved_design(tab))
  base = design.feathers[design.feathers.size - 1].shaft.spine().at(0.02)
  at(640, box.y + box.height / 2) + base * scale_to_fit(tab, design)
}

type Change = undo | redo | clear | move | pluck

test "after any change to where the feathers lie, a view that drew back just fits them" {
  set_time_limit(3m)
  (change, pushes) = (each(Change.undo, :redo, :clear, :move, :pluck), each(1, 2))
  tab = open_window()
  use_tool(tab, "Move", [peacock_base, top_edge])
  if pushes == 2 { use_tool(tab, "Move", [top_base(tab), top_edge]) }
  match change {
    :undo => tab.click("Undo")
    :redo => {
      use_tool(tab, "Pluck", [top_base(tab)])
      tab.click("Undo")
      wait(200ms)
      tab.click("Redo")
    }
    :clear => clear_table(tab)
    :move => use_tool(tab, "Move", [top_base(tab), at(620, 374)])
    :pluck => use_tool(tab, "Pluck", [top_base(tab)])
  }

  wait(200ms)
  wanted = scale_to_fit(tab, saved_design(tab))
  expect measure_scale(tab).is_near(wanted, 0.001)
}

test "the view comes no closer than it was before it drew back" {
  set_time_limit(2m)
  tab = open_window()

  // The peacock overhangs the top, so the page opens a little way back.
  overhanging = stroked(sample_design(), :move, [at(-55, 290), at(-55, 190)])
  tab.store(:local, "design", json.encode(overhanging))
  tab.reload()
  wait(200ms)
  use_tool(tab, "Move", [top_base(tab), top_edge])
  use_tool(tab, "Pluck", [top_base(tab)])
  expect measure_scale(tab).is_near(scale_to_fit(tab, overhanging), 0.001)
}

test "the view still comes in after a reload, or a resize, while it's drawn back" {
  set_time_limit(2m)
  tab = open_window()
  use_tool(tab, "Move", [peacock_base, top_edge])
  if each(true, false) {
    tab.reload()
  } else {
    tab.resize(800, 1280)
    wait(200ms)
    tab.resize(1280, 800)
  }

  wait(200ms)
  use_tool(tab, "Pluck", [top_base(tab)])
  expect is_as_at_first(tab)
}

test "the view waits for the end of a gesture, to draw back or to come in" {
  set_time_limit(2m)
  tab = open_window()
  hold_tool(tab, "Move", [peacock_base, top_edge])
  expect is_as_at_first(tab)
  tab.pointer_up()
  wait(200ms)
  hold_tool(tab, "Pluck", [top_base(tab)])
  expect totals(tab) == "4 feathers · 1,418 barbs" and not is_as_at_first(tab)
  tab.pointer_up()
  expect is_as_at_first(tab)
}

test "the view draws back for a copy that's laid out of sight" {
  set_time_limit(2m)
  tab = open_window()
  use_tool(tab, "Draw", [at(1250, 400), at(1250, 300)])
  expect is_as_at_first(tab)
  use_tool(tab, "Copy", [at(1250, 350)])
  wanted = scale_to_fit(tab, saved_design(tab))
  expect not is_as_at_first(tab) and measure_scale(tab).is_near(wanted, 0.001)
}

test "Split, Preen, Copy, Bend and Draw don't bring the view in" {
  set_time_limit(2m)
  tab = open_window()
  use_tool(tab, "Move", [peacock_base, top_edge])
  wanted = scale_to_fit(tab, saved_design(tab))
  tab.store(:local, "design", json.encode(sample_design()))
  for tool in ["Split", "Preen", "Copy", "Bend", "Draw"] {
    before = saved_design(tab)
    use_tool(tab, tool, [at(612, 320), at(612, 420)])
    expect saved_design(tab) != before
  }

  expect measure_scale(tab).is_near(wanted, 0.001)
}
