import math { tau }

fn is_at_rest(whirl: Whirl) -> Bool {
  turn_between(0, whirl.angle).abs() < 0.01 and whirl.flutter < 0.01 and whirl.lift < 0.01
}

test "a flick spins the fan right round, with its feathers trailing, and it ends upright" {
  var whirl = Whirl()
  whirl.flick()
  whirl.advance(0.5)
  air = whirl.stir(Air {})
  expect air.lean < -0.5 and air.flutter > 0.5 and whirl.lift > 0.9
  whirl.advance(9)
  expect whirl.angle > 1.9 * tau and is_at_rest(whirl)
}

test "a held fan follows the hand" {
  var whirl = Whirl()
  whirl.turn_by_hand(-0.5)
  whirl.turn_by_hand(-0.5)
  whirl.advance(2)
  expect whirl.angle.is_near(-1, 0.001)
}

test "however it's shaken, a fan that's let go comes to rest" (shakes: List<(i8, u8)>) {
  var whirl = Whirl()
  for (turn, ms) in shakes {
    whirl.turn_by_hand(F64(turn) / 40)
    whirl.advance(F64(ms) / 1000)
  }

  whirl.let_go()
  whirl.advance(20)
  expect is_at_rest(whirl)
}
