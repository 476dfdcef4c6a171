// A stroke of the brush: where the hand went, and how quickly.
import ./blend { ramp }
import ./point { Point }

const shortest = 70.0
const longest = 1200.0

// These are paces, in units a second. A unit is about a pixel on a laptop.
const quick_pace = 850.0
const slow_pace = 200.0

// A longer wait between two points is a hand at rest, and not a slow one.
const longest_wait_ms = 120.0

// Some of a stroke's steps, added up.
data Travel { length: F64 = 0.0, ms: F64 = 0.0 }
Travel is vector

// `whole` is every step, and `steady` leaves out each one that follows a rest.
pub type Stroke {
  pub readonly path: List<Point>,
  whole: Travel = Travel {},
  steady: Travel = Travel {},
  last_time: F64,
}
  claim @path.size > 0

pub fn Stroke.new(start: Point, time: F64) -> Stroke { Stroke { path: [start], last_time: time } }

// Follows the hand to a point, at a time in milliseconds. A stroke stops at the longest length.
pub fn Stroke.extend(edit self, to: Point, time: F64) {
  from = @path[@path.size - 1]
  distance = min(from.distance_to(to), longest - @whole.length)
  if distance < 2.0 { return }
  @path.push(from + (to - from) * (distance / from.distance_to(to)))
  step = Travel { length: distance, ms: (time - @last_time).clamp(0.0, longest_wait_ms) }
  @whole += step
  if step.ms < longest_wait_ms { @steady += step }
  @last_time = time
}

pub fn Stroke.is_long_enough(self) -> Bool { @whole.length >= shortest }

// This is 0 for a quick stroke, and 1 for a slow one.
pub fn Stroke.softness(self) -> F64 {
  // If most of the way seems to follow rests, then the hand is creeping, or the device is slow.
  timed = if @steady.length > @whole.length / 2 { @steady } else { @whole }
  pace = 1000.0 * timed.length / max(timed.ms, 1.0)
  ramp(quick_pace.ln(), slow_pace.ln(), pace.ln())
}
