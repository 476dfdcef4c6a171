// A stroke of the brush: where the hand went, and how quickly.
import ./pace { Pace }
import ./point { Point }
import ./shaft { Shaft }
import ./tremble { Steadier }

// A stroke is too short if it fails any of the next three limits. A hand that gets no further than
// 32 pixels from its press is on the spot, however much it shakes. The half is for rounding.
const spot_pixels = 32.5

const shortest_path = 70.0

// A hand that shakes as it goes makes a long path, but little is left once it's smoothed.
const shortest_shaft = 35.0

const longest_path = 1200.0

// `pixel` is how many units a pixel covers. `points` has the start and the place of each step, and
// `length` is measured along them.
pub type Stroke {
  pub readonly start: Point,
  pub readonly pixel: F64,
  pub readonly has_left_spot: Bool = false,
  hand: Steadier,
  pace: Pace = Pace(),
  points: List<Point>,
  length: F64 = 0.0,
}
  claim @points.size > 0

pub fn Stroke.new(start: Point, time: F64, pixel: F64) -> Stroke {
  Stroke { start, pixel, hand: Steadier(start, time, pixel), points: [start] }
}

// Every move counts toward leaving the spot, even one that's too small to extend the stroke.
pub fn Stroke.notice(edit self, hand: Point) {
  if @start.distance_to(hand) / @pixel > spot_pixels { @has_left_spot = true }
}

// Takes the hand to a point, at a time in milliseconds.
pub fn Stroke.extend(edit self, to: Point, time: F64) {
  for step in @hand.move(to, time) {
    if @length >= longest_path { return }
    @pace.count(step)
    if step.place() is some(place) { @add_point(place) }
  }
}

fn Stroke.add_point(edit self, to: Point) {
  distance = @end().distance_to(to)
  @points.push(@end_toward(to))
  @length += distance
}

fn Stroke.end(self) -> Point { @points[@points.size - 1] }

// A stroke stops at the longest length.
fn Stroke.end_toward(self, to: Point) -> Point {
  (room, step) = (max(longest_path - @length, 0.0), to - @end())
  if step.length() <= room { to } else { @end() + step * (room / step.length()) }
}

fn Stroke.tip(self) -> Point { @end_toward(@hand.place()) }

pub fn Stroke.path(self) -> List<Point> {
  if @tip() == @end() { @points } else { @points + [@tip()] }
}

fn Stroke.path_length(self) -> F64 { @length + @end().distance_to(@tip()) }

// The shaft that the stroke grows, or none while it's too short.
pub fn Stroke.shaft(self) -> Shaft? {
  if not (@has_left_spot and @path_length() >= shortest_path) { return none }
  shaft = Shaft.through(@path())
  if shaft.length >= shortest_shaft { shaft } else { none }
}

pub fn Stroke.softness(self) -> F64 { @pace.softness() }
