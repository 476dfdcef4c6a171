// Whole strokes of Preen that follow a curled shaft, on generated feathers.
import math { pi }
import random { Rng }
import ./feather { Feather, Side }
import ./gesture { Gesture }
import ./hand { at }
import ./workbench {
  any_curled_feather, any_feather, between, doubles_back, drawn, is_no_worse, is_smooth, preened,
  ruffled_count, table_with, tousled,
}

// Any feather whose shaft doubles back.
fn any_knotted_feather(edit rng: Rng) -> Feather {
  loop {
    feather = any_feather(edit rng)
    if doubles_back(feather.shaft) { return feather }
  }
}

// A finger's line from one place on a shaft to a higher one. It creeps, leaps and wavers from side
// to side, but never strays more than 10 from the shaft.
fn any_line_along(edit rng: Rng, shaft: Shaft, low: F64, high: F64) -> List<Point> {
  longest_step = [8.0, 30.0, 200.0][rng.below(3)]
  var along = low, line: List<Point> = [any_point_beside(edit rng, shaft, low)]
  while along < high {
    next = min(along + between(edit rng, 1, longest_step) / shaft.length, high)
    (from, to) = (line[line.size - 1], any_point_beside(edit rng, shaft, next))
    passed = List.filled_by(9, i => from + (to - from) * (F64(i + 1) / 10))
    if passed.all(point => distance_from(shaft, point) <= 10.0) {
      line.push(to)
      along = next
    }
  }

  line
}

fn any_point_beside(edit rng: Rng, shaft: Shaft, along: F64) -> Point {
  loop {
    offset = between(edit rng, -10, 10)
    point = shaft.spine().at(along) + Point.toward(shaft.heading_at(along) + pi / 2) * offset

    // Deep inside a corner, the point would be beside some other place.
    if distance_from(shaft, point) >= offset.abs() - 1.0 { return point }
  }
}

fn distance_from(shaft: Shaft, point: Point) -> F64 {
  ends = shaft.spine().points
  var least = F64.infinity()
  for i in 1..ends.size {
    least = min(least, point.distance_to_segment(ends[i - 1], ends[i]))
  }

  least
}

// The feather as it is at each point of a stroke.
fn stages_of(feather: Feather, line: [Point]) -> List<Feather> {
  var gesture = Gesture(table_with(feather), :preen, :swan, line[0], 0, 1)
  var stages = List<Feather>()
  for point in line {
    gesture.extend(point, 0)
    stages.push(gesture.design.feathers[0].value)
  }

  stages
}

test "following any shaft up never harms a feather, and down never mends it" (seed: u32) {
  set_time_limit(2m)
  var rng = random.new(seed)
  feather = tousled(edit rng, any_curled_feather(edit rng))
  low = rng.float()
  line = any_line_along(edit rng, feather.shaft, low, between(edit rng, low, 1))
  (up, down) = (stages_of(feather, line), stages_of(feather, line.reversed()))
  for i in 1..line.size {
    expect is_no_worse(up[i], up[i - 1])
    expect is_no_worse(down[i - 1], down[i])
  }
}

// A feather whose base or tip is turned back by 135 degrees or more.
fn any_hooked_feather(edit rng: Rng) -> Feather {
  corner = at(between(edit rng, 60, 600), 0)
  turn = between(edit rng, 0.75 * pi, 1.25 * pi)
  line = [at(0, 0), corner, corner + Point.toward(turn) * between(edit rng, 20, 60)]
  drawn(if rng.below(2) == 0 { line.reversed() } else { line }, pace: between(edit rng, 150, 900))
}

// A finger that strays or leaps on such a shaft can find itself going against the nearest stretch.
test "even on a hook or a loop, keeping right on the shaft never goes the wrong way" (seed: u32) {
  set_time_limit(2m)
  var rng = random.new(seed)
  grown = if rng.below(2) == 0 {
    any_hooked_feather(edit rng)
  } else {
    any_knotted_feather(edit rng)
  }

  feather = tousled(edit rng, grown)
  (spine, stride) = (feather.shaft.spine(), between(edit rng, 2, 8) / feather.shaft.length)
  line =
    List.filled_by((1.0 / stride).to_int_clamped() + 2, i => spine.at(min(F64(i) * stride, 1.0)))
  (up, down) = (stages_of(feather, line), stages_of(feather, line.reversed()))
  for i in 1..line.size {
    expect is_no_worse(up[i], up[i - 1])
    expect is_no_worse(down[i - 1], down[i])
  }
}

test "a stroke ruffles or mends a hooked quill, at least as far as its hook" {
  line = [at(0, 0), at(400, 0), at(370, 10)]
  quill = drawn(line)
  expect doubles_back(quill.shaft)
  ruffled = preened(quill, line.reversed())
  mended = preened(ruffled, line)
  for side in Side.all {
    below_hook = quill.vane(side).barb_count() * 4 / 5
    expect not ruffled.vane(side).is_ruffled[..below_hook].has(false)
    expect not mended.vane(side).is_ruffled[..below_hook].has(true)
  }
}

test "one stroke up any shaft smooths every barb, and one down it ruffles them all" (seed: u32) {
  set_time_limit(2m)
  var rng = random.new(seed)
  feather = tousled(edit rng, any_curled_feather(edit rng))
  line = any_line_along(edit rng, feather.shaft, 0, 1)
  expect is_smooth(preened(feather, line))
  expect ruffled_count(preened(feather, line.reversed())) == feather.barb_count()
}

test "a finger that runs off either end of any shaft is still following it" (seed: u32) {
  set_time_limit(2m)
  var rng = random.new(seed)
  feather = tousled(edit rng, any_curled_feather(edit rng))
  for (along, outward) in [(0.0, -1.0), (1.0, 1.0)] {
    forward = Point.toward(feather.shaft.heading_at(along))
    beyond = between(edit rng, 0, 100)
    point = feather.shaft.spine().at(along) + forward * (outward * beyond)

    // Once another stretch is nearer, the finger is on that one's vane.
    if distance_from(feather.shaft, point) < beyond - 0.001 { continue }
    line = [point - forward * 4, point + forward * 4]
    expect is_no_worse(preened(feather, line), feather)
    expect is_no_worse(feather, preened(feather, line.reversed()))
  }
}
