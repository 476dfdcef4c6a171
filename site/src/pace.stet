// Times a stroke's steps, to say how soft its feather is. A hand that inches for several steps in a
// row is creeping, and that time counts. Any other lingering is a rest, and that time doesn't.
import ./blend { ramp }
import ./tremble { Step, Travel }

// These are in units a second. A unit is about a pixel on a laptop.
const quick_pace = 850.0
const slow_pace = 200.0

// One rest can slow the steps into it and out of it, so it takes this many to make a creep.
const fewest_creeping_steps = 4

// `timed` adds up the steps that count, but for `inching`, the latest run of inched steps, which
// may not be a creep yet. `lingering` has a move for each step at which the hand lingered.
pub type Pace {
  timed: Travel = Travel {},
  inching: List<Travel> = [],
  lingering: List<Travel> = [],
}

pub fn Pace.new() -> Pace { Pace {} }

pub fn Pace.count(edit self, step: Step) {
  if step is not :inched(_, _, _) {
    @timed += @creep()
    @inching.clear()
  }

  match step {
    :passed(_, move) => @timed += move
    :stopped(_, move) => @lingering.push(move)
    :twitched => {}
    :inched(_, move, whole) => {
      @inching.push(whole)
      @lingering.push(move)
    }
  }
}

fn Pace.creep(self) -> Travel {
  if @inching.size < fewest_creeping_steps { Travel {} } else { evened_out(@inching) }
}

// The steps, all taken at the pace of the middling one, so that a rest among them adds nothing.
fn evened_out(steps: [Travel]) -> Travel {
  by_pace = steps.sorted_by(step => (step.ms / step.length).ordered_bits())
  middling = by_pace.get((steps.size - 1) / 2) else return Travel {}
  middling * (steps.sum(step => step.length) / middling.length)
}

// This is 0 for a quick stroke, and 1 for a slow one.
pub fn Pace.softness(self) -> F64 {
  (timed, lingering) = (@timed + @creep(), evened_out(@lingering))

  // If most of the way seems to follow rests, then the stroke is brief, or the device is slow.
  counted = if timed.length >= lingering.length { timed } else { timed + lingering }
  pace = 1000.0 * counted.length / max(counted.ms, 1.0)
  ramp(quick_pace.ln(), slow_pace.ln(), pace.ln())
}
