// How a fan moves. It swings about its handle like a pendulum that comes to rest upright, and its
// feathers trail behind.
import ./blend { mix, ramp }
import ./point { turn_between }
import ./pose { Air }

// Speeds are in radians a second.
const flick_speed = 11.5
const top_speed = 16.0

// The springs are stiff, so a long frame is taken in several steps.
const longest_step_seconds = 0.008

// `lean` and `flutter` are what the air does to the feathers. `lift` goes from 0 to 1 as the fan is
// held out at arm's length, so that all of its sweep shows. `hand` is the angle that it's held at.
pub type Whirl {
  pub readonly angle: F64 = 0.0,
  lean: F64 = 0.0,
  flutter: F64 = 0.0,
  pub readonly lift: F64 = 0.0,
  speed: F64 = 0.0,
  lean_speed: F64 = 0.0,
  hand: F64? = none,
}

pub fn Whirl.new() -> Whirl { Whirl {} }

// Takes hold of the fan, if it isn't held yet, and turns the hand by an angle.
pub fn Whirl.turn_by_hand(edit self, turn: F64) { @hand = (@hand else @angle) + turn }

pub fn Whirl.let_go(edit self) { @hand = none }

pub fn Whirl.flick(edit self) { @speed = flick_speed }

// The air that the feathers feel, as they're swung through a breeze.
pub fn Whirl.stir(self, breeze: Air) -> Air { Air { ..breeze, flutter: @flutter, lean: @lean } }

pub fn Whirl.advance(edit self, seconds: F64) {
  steps = (seconds / longest_step_seconds).ceil().to_int_clamped(1, 10_000)
  for _ in 0..steps { @step(seconds / F64(steps)) }
}

fn Whirl.step(edit self, seconds: F64) {
  push = match @hand {
    some(hand) => 260.0 * (hand - @angle) - 26.0 * @speed
    none => -7.0 * @angle.sin() - mix(2.6, 0.5, ramp(1.0, 5.0, @speed.abs())) * @speed
  }

  @speed = (@speed + push * seconds).clamp(-top_speed, top_speed)
  @angle += @speed * seconds
  @lean_speed += (70.0 * (-(@speed / 6.0).tanh() - @lean) - 6.0 * @lean_speed) * seconds
  @lean += @lean_speed * seconds
  @flutter = mix(@flutter, (@speed.abs() / 4.0).tanh(), 4.0 * seconds)

  room_needed = max(ramp(0.2, 1.0, turn_between(0, @angle).abs()), ramp(3.0, 6.0, @speed.abs()))
  @lift = mix(@lift, room_needed, seconds * if room_needed > @lift { 9.0 } else { 1.6 })
}
