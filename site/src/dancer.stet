// The state of the fan: whether it's out, and how it's moving.
import ./layout { Grip }
import ./point { Point, turn_between }
import ./studio
import ./whirl { Whirl }

const gathering_seconds = 0.9

// This near the pivot, the smallest move of the hand would be a wild turn.
const dead_radius = 25.0

pub table Mode | label: Str {
  feathers     | "Feathers"
  fan          | "Fan"
}

pub var mode = Mode.feathers
pub var whirl = Whirl()

// This goes from 0 to 1 as the feathers fly from the table into the fan.
pub var gathered = 0.0
var hand: Point? = none

pub fn choose_mode(chosen: Mode) {
  studio.release()
  let_go()
  @mode = chosen
}

pub fn flick() { @whirl.flick() }

pub fn take_hold(at: Point) {
  @hand = at
  @whirl.turn_by_hand(0)
}

pub fn swing(to: Point, grip: Grip) {
  from = @hand else return
  if is_by_pivot(to, grip) { return }
  @hand = to
  if is_by_pivot(from, grip) { return }
  @whirl.turn_by_hand(turn_between((from - grip.pivot).angle(), (to - grip.pivot).angle()))
}

fn is_by_pivot(hand: Point, grip: Grip) -> Bool {
  hand.distance_to(grip.pivot) < dead_radius * grip.scale
}

pub fn let_go() {
  @hand = none
  @whirl.let_go()
}

pub fn advance(seconds: F64) {
  direction = if @mode == :fan { 1.0 } else { -1.0 }
  @gathered = (@gathered + direction * seconds / gathering_seconds).clamp(0.0, 1.0)
  if @gathered == 0.0 { @whirl = Whirl() } else { @whirl.advance(seconds) }
}
