// Helpers for page tests, which work in the table's units unless they say otherwise.
import math { pi }
import test_tabs { BrowserTab, TestColor, css, open_blank_tab, wait }
import ./design { Design }
import ./point { Point }
import ./samples { sample_design }

pub fn open_samples() -> BrowserTab {
  tab = open_blank_tab()
  tab.set_frame_rate(10)
  tab.visit("/")
  tab
}

pub fn open_studio() -> BrowserTab {
  tab = open_samples()
  clear_table(tab)
  tab
}

pub fn clear_table(tab: BrowserTab) {
  tab.click("Clear the table")
  tab.click("Clear")
}

pub fn at(x: F64, y: F64) -> Point { Point { x, y } }

// A line 280 up, round a bend, and 120 straight on. A positive turn is to the right.
pub fn crook(radius: F64, turn: F64) -> List<Point> {
  var line = List.filled_by(15, i => at(0, 180.0 - 20.0 * F64(i)))
  spoke = if turn > 0.0 { radius } else { -radius }
  for i in 1..=16 {
    line.push(at(spoke, -100) - Point.toward(turn * F64(i) / 16) * spoke)
  }

  for _ in 0..6 {
    line.push(line[line.size - 1] + Point.toward(turn - pi / 2) * 20)
  }

  line
}

fn pixel_of(tab: BrowserTab, point: Point) -> Point {
  box = tab.bounding_box(css(".stage canvas"))
  at(box.width, box.height) / 2 + point * min(box.width / 800, box.height / 640)
}

pub fn point_at(tab: BrowserTab, point: Point) {
  pixel = pixel_of(tab, point)
  tab.point_at(css(".stage canvas"), pixel.x, pixel.y)
}

// Presses at the first corner and moves through the rest, in short steps if it takes its time over
// them.
pub fn hold_along(tab: BrowserTab, corners: [Point], step_time: Duration = 0ms) {
  point_at(tab, corners[0])
  tab.pointer_down()
  for i in 1..corners.size {
    leg = corners[i] - corners[i - 1]
    steps =
      (leg.length() / if step_time == 0ms { 100.0 } else { 22.0 }).ceil().to_int_clamped(1, 100)
    for step in 1..=steps {
      wait(step_time)
      point_at(tab, corners[i - 1] + leg * (F64(step) / F64(steps)))
    }
  }
}

pub fn stroke(tab: BrowserTab, corners: [Point], step_time: Duration = 0ms) {
  hold_along(tab, corners, step_time: step_time)
  tab.pointer_up()
}

// It points east through the middle of the table, and has 200 barbs a side.
pub fn draw_quill(tab: BrowserTab) { stroke(tab, [at(-260, 0), at(261.3, 0)]) }

pub fn color_at(tab: BrowserTab, point: Point) -> TestColor {
  pixel = pixel_of(tab, point)
  tab.color_at(css(".stage canvas"), pixel.x, pixel.y)
}

pub fn is_painted(tab: BrowserTab, point: Point) -> Bool { color_at(tab, point).a > 60 }

pub fn totals(tab: BrowserTab) -> Text { tab.texts(css("#totals")).join("") }

pub fn near_tip_of(dye: Str) -> Point {
  sample = sample_design().feathers.first_where(feather => feather.dye.label == dye)
  (sample else panic("that's a sample's dye")).shaft.spine().at(0.9)
}

pub fn saved_design(tab: BrowserTab) -> Design {
  Design.parse(tab.stored(:local, "design") else "") else panic("a design has been saved")
}

// The numbers on the label.
pub data Counts { barbs: Int, clumps: Int, gaps: Int }

pub fn counts(tab: BrowserTab) -> Counts {
  numbers = tab.texts(css("#counts"))[0].words().list().filter_map(word => word.to_int())
  Counts { barbs: numbers[0], clumps: numbers[1], gaps: numbers[2] }
}

// Whether the table shows through the right vane of draw_quill's feather, near its middle.
pub fn has_hole(tab: BrowserTab) -> Bool {
  wait(1500ms)
  not List.filled_by(10, i => at(45.0 + 3.0 * F64(i), 42)).all(point => is_painted(tab, point))
}

// The samples in a window of a set size, for tests whose places are the window's pixels.
pub fn open_window(width: Int = 1280, height: Int = 800) -> BrowserTab {
  tab = open_samples()
  tab.set_reduced_motion(true)
  tab.resize(width, height)
  wait(200ms)
  tab
}

fn point_in_window(tab: BrowserTab, place: Point) {
  tab.point_at(css(".stage canvas"), place.x, place.y - tab.bounding_box(css(".stage canvas")).y)
}

pub fn hold_tool(tab: BrowserTab, tool: Str, line: [Point]) {
  tab.click(tool)
  point_in_window(tab, line[0])
  tab.pointer_down()
  for place in line[1..] { point_in_window(tab, place) }
}

pub fn use_tool(tab: BrowserTab, tool: Str, line: [Point]) {
  hold_tool(tab, tool, line)
  tab.pointer_up()
  wait(200ms)
}

// A straight line, with both of its ends.
pub fn in_even_moves(from: Point, to: Point, count: Int) -> List<Point> {
  List.filled_by(count + 1, i => from + (to - from) * (F64(i) / F64(count)))
}
