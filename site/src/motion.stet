// A feather changes at once, but its picture takes a moment to catch up: new barbs unfurl, and gaps
// ease open and shut.
import ./feather { Feather }
import ./pose { Air, Pose, pose_of }
import ./posture { Posture, postures_of }

const growing_seconds = 1.1
const settling_seconds = 0.5

pub type Motion {
  pub readonly feather: Frozen<Feather>,
  postures: List<Posture>,
  goals: List<Posture>,
  growth: F64,
  seconds_to_settle: F64 = 0.0,
}

pub fn Motion.new(feather: Frozen<Feather>, is_grown: Bool = false) -> Motion {
  postures = postures_of(feather.value)
  Motion { feather, postures, goals: postures, growth: if is_grown { 1.0 } else { 0.0 } }
}

// Heads for a new version of the feather.
pub fn Motion.follow(edit self, feather: Frozen<Feather>) {
  @feather = feather
  @goals = postures_of(feather.value)
  @seconds_to_settle = settling_seconds

  // The barbs are only different ones while the shaft is still being drawn.
  if @postures.size != @goals.size { @postures = @goals }
}

pub fn Motion.is_settled(self) -> Bool { @growth == 1.0 and @seconds_to_settle == 0.0 }

pub fn Motion.advance(edit self, seconds: F64) {
  if @is_settled() { return }
  @growth = min(@growth + seconds / growing_seconds, 1.0)
  @seconds_to_settle = max(@seconds_to_settle - seconds, 0.0)
  share_left = if @seconds_to_settle == 0.0 { 0.0 } else { (-10.0 * seconds).exp() }
  for i, goal in @goals { @postures[i] = goal + (@postures[i] - goal) * share_left }
}

pub fn Motion.pose(self, air: Air) -> Pose { pose_of(@feather.value, @postures, air, @growth) }
