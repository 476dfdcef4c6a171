// A stroke of the brush: where the hand went, and how quickly.
import ./pace { Pace }
import ./point { Point }
import ./tremble { Steadier }

const shortest = 70.0
const longest = 1200.0

// `points` has the start and the place of each step, and `length` is measured along them.
pub type Stroke { hand: Steadier, pace: Pace = Pace(), points: List<Point>, length: F64 = 0.0 }
  claim @points.size > 0

// `pixel` is how many units a pixel covers.
pub fn Stroke.new(start: Point, time: F64, pixel: F64) -> Stroke {
  Stroke { hand: Steadier(start, time, pixel), points: [start] }
}

// Takes the hand to a point, at a time in milliseconds.
pub fn Stroke.extend(edit self, to: Point, time: F64) {
  for step in @hand.move(to, time) {
    if @length >= longest { return }
    @pace.count(step)
    if step.place() is some(place) { @add_point(place) }
  }
}

fn Stroke.add_point(edit self, to: Point) {
  distance = @end().distance_to(to)
  @points.push(@end_toward(to))
  @length += distance
}

fn Stroke.end(self) -> Point { @points[@points.size - 1] }

// A stroke stops at the longest length.
fn Stroke.end_toward(self, to: Point) -> Point {
  (room, step) = (max(longest - @length, 0.0), to - @end())
  if step.length() <= room { to } else { @end() + step * (room / step.length()) }
}

fn Stroke.tip(self) -> Point { @end_toward(@hand.place()) }

pub fn Stroke.path(self) -> List<Point> {
  if @tip() == @end() { @points } else { @points + [@tip()] }
}

pub fn Stroke.is_long_enough(self) -> Bool { @length + @end().distance_to(@tip()) >= shortest }

pub fn Stroke.softness(self) -> F64 { @pace.softness() }
