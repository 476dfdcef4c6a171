import math { pi }
import random
import ./hand { at, crook }
import ./shaft { Shaft }
import ./workbench {
  any_feather, between, drawn, eastward, is_smooth, preened, ruffled_count, tousled,
}

// One step of a finger that's forgiven no slip, since its pixels have no size.
fn rub(edit feather: Feather, from: Point, to: Point) {
  var slip = Slip(feather.shaft, from, 0)
  preen(edit feather, edit slip, from, to)
}

test "stroking backward ruffles a feather, and stroking toward the tip makes it as it was" {
  grown = eastward(each(0.0, 0.5, 1.0))
  var feather = copy grown
  rub(edit feather, at(521, 0), at(0, 0))
  expect feather.gap_count() > 10
  expect not feather.left.is_ruffled.has(false) and not feather.right.is_ruffled.has(false)
  rub(edit feather, at(0, 0), at(521, 0))
  expect feather == grown
}

test "only the barbs under the finger are ruffled" {
  var feather = eastward(0)
  rub(edit feather, at(350, -40), at(300, -40))
  expect feather.right == eastward(0).right
  expect feather.left.is_ruffled[95]
  expect not feather.left.is_ruffled[..60].has(true)
    and not feather.left.is_ruffled[130..].has(true)
}

test "a stroke across a feather, beside it or on the spot does nothing" {
  var feather = eastward(0)
  feather.left.split(100)
  before = copy feather
  (from, to) =
    each((at(310, -99), at(310, 99)), (at(500, 120), at(0, 120)), (at(300, 0), at(300, 0)))
  rub(edit feather, from, to)
  expect feather == before
}

test "one stroke ruffles the returning arm of a hairpin, and not the outgoing one" {
  var feather = Feather.grow(1, Shaft.through([at(0, 0), at(300, 0), at(300, 60), at(0, 60)]), 0)
  rub(edit feather, at(100, 30), at(200, 30))
  expect not feather.right.is_ruffled[..80].has(true) and feather.right.is_ruffled[150..].has(true)
}

test "the gaps of a tight bend can be mended" {
  var feather = Feather.grow(1, Shaft.through([at(0, 0), at(300, 0), at(300, 200)]), 0)
  expect feather.gap_count() > 0
  rub(edit feather, at(200, 0), at(300, 0))
  rub(edit feather, at(300, 0), at(300, 100))
  expect feather.gap_count() == 0
}

test "a finger that cuts a sharp corner ruffles nothing" {
  kinked =
    Shaft.through([at(0, 0), at(800, 0)]).turned_by(along => if along > 0.5 { 2.15 } else { 0.0 })
  var feather = Feather.grow(1, kinked, 0)
  rub(edit feather, at(385, 0), at(372, 37))
  expect not feather.left.is_ruffled.has(true) and not feather.right.is_ruffled.has(true)
}

test "a finger goes by the arm of a hairpin that it follows, though the other is only 41 away" {
  grown = Feather.grow(1, Shaft.through([at(0, 0), at(300, 0), at(300, 41), at(0, 41)]), 0)
  var feather = copy grown
  rub(edit feather, at(50, 10), at(150, 10))
  rub(edit feather, at(150, 31), at(50, 31))
  expect feather == grown
}

test "a finger does nothing where it could be following the shaft either way" {
  var feather = Feather.grow(1, Shaft.through([at(0, 0), at(300, 0), at(300, 12), at(0, 12)]), 0)
  feather.left.split(25)
  before = copy feather
  rub(edit feather, at(150, 0), at(each(100.0, 200.0), 0))
  expect feather == before
}

test "a stroke mends a crook, and neither another nor one down its last stretch changes it" {
  line = crook(40, pi)
  quill = drawn(line)
  expect quill.kind() == :quill and quill.gap_count() > 0
  mended = preened(quill, line)
  expect mended.gap_count() == 0 and ruffled_count(mended) == 0
  expect mended.barb_count() == quill.barb_count()
  expect preened(mended, line) == mended
  expect preened(mended, line[line.size - 7..]) == mended
}

test "a stroke smooths a plume that curls either way, and leaves it a plume" {
  line = crook(80, each(pi, -pi))
  mended = preened(drawn(line, pace: 150), line)
  expect is_smooth(mended) and mended.kind() == :plume
}

test "a stroke that runs on past the end of a curled shaft does no harm" {
  (radius, pace) = each((40.0, 1500.0), (40.0, 400.0), (80.0, 150.0))
  line = crook(radius, pi)
  run_on = List.filled_by(7, i => line[line.size - 1] + at(0, 10.0 * F64(i + 1)))
  expect ruffled_count(preened(drawn(line, pace: pace), line + run_on)) == 0
}

test "a stroke that keeps 8 to the inside of a bend mends it" {
  inside = crook(32, 2 * pi / 3).map(point => point + at(8, 0))
  expect is_smooth(preened(drawn(crook(40, 2 * pi / 3)), inside))
}

test "a backward stroke ruffles all of a curled plume and closes none of its gaps" {
  line = crook(80, each(pi, -pi))
  plume = drawn(line, pace: 150)
  ruffled = preened(plume, line.reversed())
  expect plume.gap_count() > 0 and ruffled_count(ruffled) == plume.barb_count()
  joints = ruffled.left.joints + ruffled.right.joints
  for i, was in plume.left.joints + plume.right.joints {
    if was == :gap { expect joints[i] == :gap }
  }

  expect is_smooth(preened(ruffled, line))
}

test "a backward stroke out on one vane of a straight quill ruffles only what it touches" {
  quill = drawn([at(0, 0), at(520, 0)])
  ruffled = preened(quill, List.filled_by(16, i => at(400.0 - 10.0 * F64(i), 40)))
  expect ruffled.left == quill.left
  expect not ruffled.right.is_ruffled[70..130].has(false)
  expect not ruffled.right.is_ruffled[..30].has(true)
  expect not ruffled.right.is_ruffled[160..].has(true)
}

test "a needle opens one gap where it's put, and no more if it's put there again" {
  var feather = eastward(0)
  split_at(edit feather, at(300, 30))
  split_at(edit feather, at(300, 30))
  expect feather.right.gap_count() == 1 and feather.left.gap_count() == 0
  barb = feather.right.joints.find(:gap) else panic("no gap")
  curve = resting_pose(eastward(0)).barbs[200 + barb].curve
  expect List
    .filled_by(50, i => curve.at(F64(i) / 50))
    .any(point => point.distance_to(at(300, 30)) < 4.0)
}

expect is_on(eastward(0), at(20, 0)) and is_on(eastward(0), at(300, 50))
expect not is_on(eastward(0), at(20, 40)) and not is_on(eastward(0), at(300, 90))

// A barb is only measured at 13 points, so the finger may miss one that it grazes.
test "on any feather, a finger reaches every barb within 20, and none beyond 26" (seed: u32) {
  set_time_limit(2m)
  var rng = random.new(seed)
  feather = tousled(edit rng, any_feather(edit rng))
  barbs = resting_pose(feather).barbs
  finger = barbs[rng.below(barbs.size)].curve.at(between(edit rng, 0, 1.2))
  reached = barbs_under(feather, finger, finger, finger_radius)
  for barb in barbs {
    distances = List.filled_by(97, i => barb.curve.at(F64(i) / 96).distance_to(finger))
    if distances.any(it => it <= 20.0) { expect reached.has(barb) }
    if distances.all(it => it > 26.0) { expect not reached.has(barb) }
  }
}

test "any feather can be picked up by any point of a barb" (seed: u32) {
  set_time_limit(2m)
  var rng = random.new(seed)
  feather = tousled(edit rng, any_feather(edit rng))
  barbs = resting_pose(feather).barbs
  for _ in 0..10 {
    expect is_on(feather, barbs[rng.below(barbs.size)].curve.at(rng.float()))
  }
}
