import random
import ./hand { at }
import ./shaft { Shaft }
import ./workbench { any_feather, between, eastward, tousled }

// One step of a finger that's forgiven no slip.
fn rub(edit feather: Feather, from: Point, to: Point) {
  var slip = Slip(feather.shaft, from, 0)
  preen(edit feather, edit slip, from, to)
}

test "stroking backward ruffles a feather, and stroking toward the tip makes it as it was" {
  grown = eastward(each(0.0, 0.5, 1.0))
  var feather = copy grown
  rub(edit feather, at(521, 0), at(0, 0))
  expect feather.gap_count() > 10
  expect not feather.left.is_ruffled.has(false) and not feather.right.is_ruffled.has(false)
  rub(edit feather, at(0, 0), at(521, 0))
  expect feather == grown
}

test "only the barbs under the finger are ruffled" {
  var feather = eastward(0)
  rub(edit feather, at(350, -40), at(300, -40))
  expect feather.right == eastward(0).right
  expect feather.left.is_ruffled[95]
  expect not feather.left.is_ruffled[..60].has(true)
    and not feather.left.is_ruffled[130..].has(true)
}

test "a stroke across a feather, beside it or on the spot does nothing" {
  var feather = eastward(0)
  feather.left.split(100)
  before = copy feather
  (from, to) =
    each((at(310, -99), at(310, 99)), (at(500, 120), at(0, 120)), (at(300, 0), at(300, 0)))
  rub(edit feather, from, to)
  expect feather == before
}

test "one stroke ruffles the returning arm of a hairpin, and not the outgoing one" {
  var feather = Feather.grow(1, Shaft.through([at(0, 0), at(300, 0), at(300, 60), at(0, 60)]), 0)
  rub(edit feather, at(100, 30), at(200, 30))
  expect not feather.right.is_ruffled[..80].has(true) and feather.right.is_ruffled[150..].has(true)
}

test "the gaps of a tight bend can be mended" {
  var feather = Feather.grow(1, Shaft.through([at(0, 0), at(300, 0), at(300, 200)]), 0)
  expect feather.gap_count() > 0
  rub(edit feather, at(200, 0), at(300, 0))
  rub(edit feather, at(300, 0), at(300, 100))
  expect feather.gap_count() == 0
}

test "a finger that cuts a sharp corner ruffles nothing" {
  kinked =
    Shaft.through([at(0, 0), at(800, 0)]).turned_by(along => if along > 0.5 { 2.15 } else { 0.0 })
  var feather = Feather.grow(1, kinked, 0)
  rub(edit feather, at(385, 0), at(372, 37))
  expect not feather.left.is_ruffled.has(true) and not feather.right.is_ruffled.has(true)
}

test "a finger goes by the arm of a hairpin that it follows, though the other is only 41 away" {
  grown = Feather.grow(1, Shaft.through([at(0, 0), at(300, 0), at(300, 41), at(0, 41)]), 0)
  var feather = copy grown
  rub(edit feather, at(50, 10), at(150, 10))
  rub(edit feather, at(150, 31), at(50, 31))
  expect feather == grown
}

test "a finger does nothing where it could be following the shaft either way" {
  var feather = Feather.grow(1, Shaft.through([at(0, 0), at(300, 0), at(300, 12), at(0, 12)]), 0)
  feather.left.split(25)
  before = copy feather
  rub(edit feather, at(150, 0), at(each(100.0, 200.0), 0))
  expect feather == before
}

test "a needle opens one gap where it's put, and no more if it's put there again" {
  var feather = eastward(0)
  split_at(edit feather, at(300, 30))
  split_at(edit feather, at(300, 30))
  expect feather.right.gap_count() == 1 and feather.left.gap_count() == 0
  barb = feather.right.joints.find(:gap) else panic("no gap")
  curve = resting_pose(eastward(0)).barbs[200 + barb].curve
  expect List
    .filled_by(50, i => curve.at(F64(i) / 50))
    .any(point => point.distance_to(at(300, 30)) < 4.0)
}

expect is_on(eastward(0), at(20, 0)) and is_on(eastward(0), at(300, 50))
expect not is_on(eastward(0), at(20, 40)) and not is_on(eastward(0), at(300, 90))

// A barb is only measured at 13 points, so the finger may miss one that it grazes.
test "on any feather, a finger reaches every barb within 20, and none beyond 26" (seed: u32) {
  set_time_limit(2m)
  var rng = random.new(seed)
  feather = tousled(edit rng, any_feather(edit rng))
  barbs = resting_pose(feather).barbs
  finger = barbs[rng.below(barbs.size)].curve.at(between(edit rng, 0, 1.2))
  reached = barbs_under(feather, finger, finger, finger_radius)
  for barb in barbs {
    distances = List.filled_by(97, i => barb.curve.at(F64(i) / 96).distance_to(finger))
    if distances.any(it => it <= 20.0) { expect reached.has(barb) }
    if distances.all(it => it > 26.0) { expect not reached.has(barb) }
  }
}

test "any feather can be picked up by any point of a barb" (seed: u32) {
  set_time_limit(2m)
  var rng = random.new(seed)
  feather = tousled(edit rng, any_feather(edit rng))
  barbs = resting_pose(feather).barbs
  for _ in 0..10 {
    expect is_on(feather, barbs[rng.below(barbs.size)].curve.at(rng.float()))
  }
}
