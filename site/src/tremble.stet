// Takes the tremble out of a drawing hand's moves, and leaves the steps that it meant to take.
import ./point { Point }

// A hand that trembles within 3 pixels of a spot goes 6 across. The seventh is for rounding.
const tremble_pixels = 7.0

// A hand lingers if it takes this long to get further than a tremble.
const lingering_ms = 120.0

// Draw reports moves as short as this, even on a large screen, or they'd hide where a hand rested.
pub const longest_stride_pixels = 2.0

// One move or step, or several added up.
pub data Travel { length: F64 = 0.0, ms: F64 = 0.0 }
pub Travel is vector

// `move` is the one move that ended the step, with any wait before it cut to `lingering_ms`.
pub type Step =
  // The hand went by without lingering.
  | passed(to: Point, move: Travel)
  // It came quickly, and then lingered.
  | stopped(to: Point, move: Travel)
  // It came quickly and lingered, but within a tremble of the step before, so it got nowhere.
  | twitched
  // It lingered all the way, and `whole` is all of that since the step before.
  | inched(to: Point, move: Travel, whole: Travel)

pub fn Step.place(self) -> Point? {
  match self {
    :passed(to, _) | :stopped(to, _) | :inched(to, _, _) => to
    :twitched => none
  }
}

// Where a move left the hand. It came quickly if it was over a tremble away a moment before.
data Waypoint {
  at: Point,
  time: F64,
  move: Travel = Travel {},
  came_quickly: Bool = false,
  has_lingered: Bool = false,
}

// `recent` has the latest waypoints that are all within a tremble of each other. The hand may yet
// linger there, so only the first has had its turn to be a step.
pub type Steadier { tremble: F64, recent: List<Waypoint>, last_step_at: Point, last_step_time: F64 }
  claim @recent.size > 0

// `pixel` is how many units a pixel covers.
pub fn Steadier.new(start: Point, time: F64, pixel: F64) -> Steadier {
  Steadier {
    tremble: tremble_pixels * pixel,
    recent: [Waypoint { at: start, time }],
    last_step_at: start,
    last_step_time: time,
  }
}

// Takes the hand to a point, at a time in milliseconds. Returns the steps that it has left behind.
pub fn Steadier.move(edit self, to: Point, time: F64) -> List<Step> {
  last = copy @recent[@recent.size - 1]
  far = @recent.find_last_where(waypoint => waypoint.at.distance_to(to) > @tremble)
  @recent.push(Waypoint {
    at: to,
    time,
    move: Travel {
      length: last.at.distance_to(to),
      ms: (time - last.time).clamp(0.0, lingering_ms),
    },
    came_quickly: far is some(i) and time - @recent[i].time < lingering_ms,
  })

  if time - @recent[0].time >= lingering_ms {
    for edit waypoint in @recent { waypoint.has_lingered = true }
  }

  left_behind = (far else return []) + 1
  var steps = List<Step>()
  for i in 1..=left_behind {
    if @step_to(copy @recent[i]) is some(step) { steps.push(step) }
  }

  @recent.remove_range(0, left_behind)
  steps
}

// A lingering hand only takes a step once it has got somewhere, so a tremble adds no length.
fn Steadier.step_to(edit self, waypoint: Waypoint) -> Step? {
  if waypoint.has_lingered and @last_step_at.distance_to(waypoint.at) <= @tremble {
    return if waypoint.came_quickly { some(:twitched) } else { none }
  }

  to = @steadied(waypoint)
  whole = Travel { length: @last_step_at.distance_to(to), ms: waypoint.time - @last_step_time }
  @last_step_at = to
  @last_step_time = waypoint.time
  if not waypoint.has_lingered { return :passed(to, waypoint.move) }
  if waypoint.came_quickly {
    :stopped(to, waypoint.move)
  } else {
    :inched(to, waypoint.move, whole)
  }
}

// Where the hand is now, which may be beyond its last step.
pub fn Steadier.place(self) -> Point { @steadied(@recent[@recent.size - 1]) }

// A lingering hand is in the middle of its tremble. Any one place in that could kink the shaft.
fn Steadier.steadied(self, waypoint: Waypoint) -> Point {
  if not waypoint.has_lingered { return waypoint.at }
  var total = Point {}, count = 0.0
  for other in @recent {
    if other.at.distance_to(waypoint.at) > @tremble { continue }
    total += other.at
    count += 1.0
  }

  total / count
}
