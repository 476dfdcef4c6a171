// How the view follows the feathers. Places are pixels of a window of 1280 by 800.
import test_tabs { BrowserTab, css, wait }
import ./hand { at, open_samples, totals }

with test_tabs

const peacock_base = Point { x: 585, y: 640 }
const top_edge = Point { x: 585, y: 70 }
const pink_plume = Point { x: 850, y: 540 }

fn open_window() -> BrowserTab {
  tab = open_samples()
  tab.set_reduced_motion(true)
  tab.resize(1280, 800)
  wait(200ms)
  tab
}

fn point_in_window(tab: BrowserTab, place: Point) {
  tab.point_at(css("canvas"), place.x, place.y - tab.bounding_box(css("canvas")).y)
}

fn hold(tab: BrowserTab, tool: Str, line: [Point]) {
  tab.click(tool)
  point_in_window(tab, line[0])
  tab.pointer_down()
  for place in line[1..] { point_in_window(tab, place) }
}

fn use_tool(tab: BrowserTab, tool: Str, line: [Point]) {
  hold(tab, tool, line)
  tab.pointer_up()
  wait(200ms)
}

fn shows_paint(tab: BrowserTab, place: Point) -> Bool {
  tab.color_at(css("canvas"), place.x, place.y - tab.bounding_box(css("canvas")).y).a > 60
}

// Whether the pheasant's and the swan's tips are where they are at a first visit.
fn is_as_at_first(tab: BrowserTab) -> Bool {
  wait(2s)
  [at(145, 340), at(794, 168)].all(place => shows_paint(tab, place))
    and not [at(130, 332), at(800, 148)].any(place => shows_paint(tab, place))
}

test "the view comes in again once the feather that it drew back for is undone or plucked" {
  set_time_limit(2m)
  tab = open_window()
  expect is_as_at_first(tab)
  use_tool(tab, "Move", [peacock_base, top_edge])
  eye = at(615, 118)
  expect not is_as_at_first(tab) and shows_paint(tab, eye)
  tab.click("Undo")
  expect is_as_at_first(tab)
  tab.click("Redo")
  expect not is_as_at_first(tab) and shows_paint(tab, eye)
  use_tool(tab, "Pluck", [eye])
  expect totals(tab) == "4 feathers · 1,418 barbs" and is_as_at_first(tab)
}

test "a view that hasn't drawn back holds still when a feather is plucked" {
  set_time_limit(2m)
  tab = open_window()
  use_tool(tab, "Pluck", [pink_plume])
  expect totals(tab) == "4 feathers · 1,486 barbs" and is_as_at_first(tab)
}
