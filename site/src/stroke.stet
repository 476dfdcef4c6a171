// A stroke of the brush: where the hand went, and how quickly.
import ./blend { ramp }
import ./point { Point }

const shortest = 70.0
const longest = 1200.0

// These are paces, in units a second. A unit is about a pixel on a laptop.
const quick_pace = 850.0
const slow_pace = 200.0

// A hand that trembles within 3 pixels of a spot goes 6 across. The seventh is for rounding.
const tremble_pixels = 7.0

// A hand lingers if it takes this long to get further than a tremble.
const lingering_ms = 120.0

// One rest can slow the steps into it and out of it. This many slow steps in a row are a creep.
const fewest_creeping_steps = 4

// A step, or some of a stroke's steps added up.
data Travel { length: F64 = 0.0, ms: F64 = 0.0 }
Travel is vector

// A place that the hand passed, and its step from the one before. `is_quick` says that it got there
// from further than a tremble, without lingering.
data Sample {
  at: Point,
  time: F64,
  step: Travel = Travel {},
  is_quick: Bool = false,
  is_lingering: Bool = false,
}

// `recent` has the latest samples that are all within a tremble of each other. They may yet turn
// out to be a rest, so only the first has been followed. `steady` adds up the steps that give the
// pace, and `rested` those that lingered. `slow_steps` is the latest run of slow ones.
pub type Stroke {
  tremble: F64,
  recent: List<Sample>,
  points: List<Point>,
  last_time: F64,
  length: F64 = 0.0,
  steady: Travel = Travel {},
  rested: List<Travel> = [],
  slow_steps: List<Travel> = [],
}
  claim @points.size > 0 and @recent.size > 0

// `pixel` is how many units a pixel covers.
pub fn Stroke.new(start: Point, time: F64, pixel: F64) -> Stroke {
  Stroke {
    tremble: tremble_pixels * pixel,
    recent: [Sample { at: start, time }],
    points: [start],
    last_time: time,
  }
}

// Takes the hand to a point, at a time in milliseconds.
pub fn Stroke.extend(edit self, to: Point, time: F64) {
  last = copy @recent[@recent.size - 1]
  far = @recent.find_last_where(sample => sample.at.distance_to(to) > @tremble)
  @recent.push(Sample {
    at: to,
    time,
    step: Travel {
      length: last.at.distance_to(to),
      ms: (time - last.time).clamp(0.0, lingering_ms),
    },
    is_quick: far is some(i) and time - @recent[i].time < lingering_ms,
  })

  if time - @recent[0].time >= lingering_ms {
    for edit sample in @recent { sample.is_lingering = true }
  }

  left_behind = (far else return) + 1
  for i in 1..=left_behind { @follow(copy @recent[i]) }
  @recent.remove_range(0, left_behind)
}

// A lingering hand only adds a point once it has got somewhere, so a tremble adds no length.
fn Stroke.follow(edit self, sample: Sample) {
  if @length >= longest { return }
  is_slow = sample.is_lingering and not sample.is_quick
  if not is_slow {
    @steady += @creep()
    @slow_steps.clear()
  }

  if sample.is_lingering and @end().distance_to(sample.at) <= @tremble { return }
  to = @steadied(sample)
  step = Travel { length: @end().distance_to(to), ms: sample.time - @last_time }
  if is_slow { @slow_steps.push(step) }
  if sample.is_lingering { @rested.push(sample.step) } else { @steady += sample.step }
  @points.push(@end_toward(to))
  @length += step.length
  @last_time = sample.time
}

// A lingering hand is in the middle of its tremble. Any one place in that could kink the shaft.
fn Stroke.steadied(self, sample: Sample) -> Point {
  if not sample.is_lingering { return sample.at }
  var total = Point {}, count = 0.0
  for other in @recent {
    if other.at.distance_to(sample.at) > @tremble { continue }
    total += other.at
    count += 1.0
  }

  total / count
}

fn Stroke.creep(self) -> Travel {
  if @slow_steps.size < fewest_creeping_steps { Travel {} } else { evened_out(@slow_steps) }
}

// The steps, all taken at the pace of the middling one, so that a rest among them adds nothing.
fn evened_out(steps: [Travel]) -> Travel {
  by_pace = steps.sorted_by(step => (step.ms / step.length).ordered_bits())
  middling = by_pace.get((steps.size - 1) / 2) else return Travel {}
  middling * (steps.sum(step => step.length) / middling.length)
}

fn Stroke.end(self) -> Point { @points[@points.size - 1] }

// A stroke stops at the longest length.
fn Stroke.end_toward(self, to: Point) -> Point {
  (room, step) = (max(longest - @length, 0.0), to - @end())
  if step.length() <= room { to } else { @end() + step * (room / step.length()) }
}

fn Stroke.tip(self) -> Point { @end_toward(@steadied(@recent[@recent.size - 1])) }

pub fn Stroke.path(self) -> List<Point> {
  if @tip() == @end() { @points } else { @points + [@tip()] }
}

pub fn Stroke.is_long_enough(self) -> Bool { @length + @end().distance_to(@tip()) >= shortest }

// This is 0 for a quick stroke, and 1 for a slow one.
pub fn Stroke.softness(self) -> F64 {
  (steady, rested) = (@steady + @creep(), evened_out(@rested))

  // If most of the way seems to follow rests, then the stroke is brief, or the device is slow.
  timed = if steady.length >= rested.length { steady } else { steady + rested }
  pace = 1000.0 * timed.length / max(timed.ms, 1.0)
  ramp(quick_pace.ln(), slow_pace.ln(), pace.ln())
}
