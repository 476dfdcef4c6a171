import random
import ./point { Point }
import ./stroke { Stroke }

// Forty steps of ten units each.
fn stroke_with(step_ms: F64, first_wait_ms: F64 = 0.0) -> Stroke {
  var stroke = Stroke(Point {}, 0, 1)
  for i in 1..=40 {
    stroke.extend(Point { x: F64(i) * 10 }, first_wait_ms + F64(i) * step_ms)
  }

  stroke
}

expect stroke_with(0).softness() == 0.0
expect stroke_with(10).softness() == 0.0
expect stroke_with(24).softness().is_near(0.5, 0.05)
expect stroke_with(60).softness() == 1.0

test "a slower stroke is never sleeker" (step_ms: u8, more_ms: u8) {
  expect stroke_with(F64(step_ms) + F64(more_ms)).softness() >= stroke_with(F64(step_ms)).softness()
}

test "thinking before a quick stroke doesn't make it slow" {
  expect stroke_with(8, first_wait_ms: 5000).softness() == 0.0
}

test "thinking before a short, quick stroke doesn't make it slow" {
  var stroke = Stroke(Point {}, 0, 1)
  for i in 1..=4 { stroke.extend(Point { x: F64(i) * 20 }, 300.0 + F64(i) * 20) }
  expect stroke.softness() == 0.0
}

test "a few rests, anywhere in a stroke, don't change how soft it is" (seed: u32) {
  var rng = random.new(seed), steady = Stroke(Point {}, 0, 1), halting = Stroke(Point {}, 0, 1)
  (steps, step_ms) = (8 + rng.below(40), F64(5 + rng.below(60)))
  rests = List.filled_by(1 + rng.below(3), _ => (1 + rng.below(steps), 130 + rng.below(5000)))
  for i in 1..=steps {
    rested_ms = F64(rests.sum(((step, ms)) => if step <= i { ms } else { 0 }))
    steady.extend(Point { x: F64(i) * 10 }, F64(i) * step_ms)
    halting.extend(Point { x: F64(i) * 10 }, F64(i) * step_ms + rested_ms)
  }

  expect halting.softness().is_near(steady.softness(), 1e-9)
}

test "a hand that only creeps, with a wait before most steps, is still slow" {
  var stroke = Stroke(Point {}, 0, 1)
  for i in 1..=40 { stroke.extend(Point { x: F64(i) * 2 }, 200.0 * F64(i)) }
  expect stroke.softness() == 1.0
  stroke.extend(Point { x: 90 }, 8001)
  expect stroke.softness() == 1.0
}

// Goes on to the right in steps of one unit, and returns the time at the end.
fn go_on(edit stroke: Stroke, from: Int, to: Int, start_ms: F64, step_ms: F64) -> F64 {
  for x in from + 1..=to {
    stroke.extend(Point { x: F64(x) }, start_ms + F64(x - from) * step_ms)
  }

  start_ms + F64(to - from) * step_ms
}

test "a creep counts for all the time that it takes, even if most of the stroke is quick" {
  var stroke = Stroke(Point {}, 0, 1)
  _ = go_on(edit stroke, 340, 400, go_on(edit stroke, 0, 340, 0, 0.5), 50)
  expect stroke.softness() == 1.0
}

test "a quick hand that rests every 15 pixels is still quick" {
  var stroke = Stroke(Point {}, 0, 1), time = 0.0
  for x in 0..150 by 15 { time = go_on(edit stroke, x, x + 15, time, 1) + 500 }
  expect stroke.softness() == 0.0
}

test "a slow device's few long steps give their own pace" {
  var stroke = Stroke(Point {}, 0, 1)
  for i in 1..=6 { stroke.extend(Point { x: F64(i) * 150 }, 150.0 * F64(i)) }
  expect stroke.softness() == 0.0
}
