// A stroke of the brush: where the hand went, and how quickly.
import ./blend { ramp }
import ./point { Point }

const shortest = 70.0
const longest = 1200.0

// These are paces, in units a second. A unit is about a pixel on a laptop.
const quick_pace = 850.0
const slow_pace = 200.0

// A longer wait between two points is a hand at rest, and not a slow one.
const longest_wait_ms = 120.0

pub type Stroke {
  pub readonly path: List<Point>,
  length: F64 = 0.0,
  moving_ms: F64 = 0.0,
  last_time: F64,
}
  claim @path.size > 0

pub fn Stroke.new(start: Point, time: F64) -> Stroke { Stroke { path: [start], last_time: time } }

// Follows the hand to a point, at a time in milliseconds. A stroke stops at the longest length.
pub fn Stroke.extend(edit self, to: Point, time: F64) {
  from = @path[@path.size - 1]
  distance = min(from.distance_to(to), longest - @length)
  if distance < 2.0 { return }
  @path.push(from + (to - from) * (distance / from.distance_to(to)))
  @length += distance
  @moving_ms += (time - @last_time).clamp(0.0, longest_wait_ms)
  @last_time = time
}

pub fn Stroke.is_long_enough(self) -> Bool { @length >= shortest }

// This is 0 for a quick stroke, and 1 for a slow one.
pub fn Stroke.softness(self) -> F64 {
  pace = 1000.0 * @length / max(@moving_ms, 1.0)
  ramp(quick_pace.ln(), slow_pace.ln(), pace.ln())
}
