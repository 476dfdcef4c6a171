// Whole strokes of the tools, on feathers that other strokes have made.
import math { pi }
import random { Rng }
import ./feather { Side }
import ./hand { at, crook }
import ./pose { resting_pose }
import ./workbench {
  any_feather, any_pixel, any_point_near, between, drawn, preened, stroked, table_with, tousled,
}

fn ruffled_count(feather: Feather) -> Int {
  (feather.left.is_ruffled + feather.right.is_ruffled).count(is_ruffled => is_ruffled)
}

fn is_smooth(feather: Feather) -> Bool { feather.gap_count() == 0 and ruffled_count(feather) == 0 }

test "a shaky line grows a feather if it gets anywhere, and shows as a stub until then" (
  seed: u32,
) {
  set_time_limit(2m)
  var rng = random.new(seed), gesture = Gesture(Design(), :draw, :swan, at(0, 0), 0, 1)
  (shake, drift) = (between(edit rng, 2, 12), between(edit rng, 0, 4))
  for i in 1..=40 {
    hand = at(drift * F64(i), 0) + Point.toward(between(edit rng, -pi, pi)) * shake
    gesture.extend(hand, 0)
    match gesture.design.feathers.first() {
      some(feather) => expect feather.shaft.length >= 35.0 and gesture.stub().is_empty()
      none => expect hand.length() < 75.0 and not gesture.stub().is_empty()
    }
  }
}

test "a stroke that stays within 32 pixels of its start grows nothing, in any view" (seed: u32) {
  var rng = random.new(seed)
  (pixel, start) = (any_pixel(edit rng), any_point_near(edit rng, at(0, 0), 300))
  line = [start] + List.filled_by(rng.below(30), _ => any_point_near(edit rng, start, 32.0 * pixel))
  expect stroked(Design(), :draw, line, pixel: pixel) == Design()
}

test "one that gets 33 pixels away can grow a feather, even if it comes back" {
  line = [at(0, 0), at(165, 0), at(100, 100)]
  expect stroked(Design(), :draw, line, pixel: 5).feathers.size == 1
}

test "a stroke mends a crook, and neither another nor one down its last stretch changes it" {
  line = crook(40, pi)
  quill = drawn(line)
  expect quill.kind() == :quill and quill.gap_count() > 0
  mended = preened(quill, line)
  expect mended.gap_count() == 0 and ruffled_count(mended) == 0
  expect mended.barb_count() == quill.barb_count()
  expect preened(mended, line) == mended
  expect preened(mended, line[line.size - 7..]) == mended
}

test "a stroke smooths a plume that curls either way, and leaves it a plume" {
  line = crook(80, each(pi, -pi))
  mended = preened(drawn(line, pace: 150), line)
  expect is_smooth(mended) and mended.kind() == :plume
}

test "a stroke that runs on past the end of a curled shaft does no harm" {
  (radius, pace) = each((40.0, 1500.0), (40.0, 400.0), (80.0, 150.0))
  line = crook(radius, pi)
  run_on = List.filled_by(7, i => line[line.size - 1] + at(0, 10.0 * F64(i + 1)))
  expect ruffled_count(preened(drawn(line, pace: pace), line + run_on)) == 0
}

test "a stroke that keeps 8 to the inside of a bend mends it" {
  inside = crook(32, 2 * pi / 3).map(point => point + at(8, 0))
  expect is_smooth(preened(drawn(crook(40, 2 * pi / 3)), inside))
}

test "a backward stroke ruffles all of a curled plume and closes none of its gaps" {
  line = crook(80, each(pi, -pi))
  plume = drawn(line, pace: 150)
  ruffled = preened(plume, line.reversed())
  expect plume.gap_count() > 0 and ruffled_count(ruffled) == plume.barb_count()
  joints = ruffled.left.joints + ruffled.right.joints
  for i, was in plume.left.joints + plume.right.joints {
    if was == :gap { expect joints[i] == :gap }
  }

  expect is_smooth(preened(ruffled, line))
}

test "a backward stroke out on one vane of a straight quill ruffles only what it touches" {
  quill = drawn([at(0, 0), at(520, 0)])
  ruffled = preened(quill, List.filled_by(16, i => at(400.0 - 10.0 * F64(i), 40)))
  expect ruffled.left == quill.left
  expect not ruffled.right.is_ruffled[70..130].has(false)
  expect not ruffled.right.is_ruffled[..30].has(true)
  expect not ruffled.right.is_ruffled[160..].has(true)
}

test "one stroke mends a crook, and ruffles another that lies on it the other way round" {
  line = crook(40, pi)
  pile = stroked(stroked(Design(), :draw, line), :draw, line.reversed())
  feathers = stroked(pile, :preen, line).feathers
  expect is_smooth(feathers[0].value)
  expect ruffled_count(feathers[1].value) == feathers[1].barb_count()
}

// Any feather whose shaft leaves no doubt about the way to its tip.
fn any_curled_feather(edit rng: Rng) -> Feather {
  loop {
    feather = any_feather(edit rng)
    if not doubles_back(feather.shaft) { return feather }
  }
}

// Any of the others.
fn any_knotted_feather(edit rng: Rng) -> Feather {
  loop {
    feather = any_feather(edit rng)
    if doubles_back(feather.shaft) { return feather }
  }
}

// Whether it comes back to within 40 of itself. Places with less than a half circle of that width
// between them may be that near anyway, so they only count if they point nearly opposite ways.
fn doubles_back(shaft: Shaft) -> Bool {
  points = shaft.spine().points
  for i, point in points {
    for j, earlier in points[..i] {
      (low, high) = (F64(j) / F64(points.size - 1), F64(i) / F64(points.size - 1))
      length = (high - low) * shaft.length
      turn = shaft.heading_at(high) - shaft.heading_at(low)
      if length > 20 * pi and point.distance_to(earlier) <= 40.0 { return true }
      if length <= 40.0 and turn.abs() > 0.75 * pi { return true }
    }
  }

  false
}

// A finger's line from one place on a shaft to a higher one. It creeps, leaps and wavers from side
// to side, but never strays more than 10 from the shaft.
fn any_line_along(edit rng: Rng, shaft: Shaft, low: F64, high: F64) -> List<Point> {
  longest_step = [8.0, 30.0, 200.0][rng.below(3)]
  var along = low, line: List<Point> = [any_point_beside(edit rng, shaft, low)]
  while along < high {
    next = min(along + between(edit rng, 1, longest_step) / shaft.length, high)
    (from, to) = (line[line.size - 1], any_point_beside(edit rng, shaft, next))
    passed = List.filled_by(9, i => from + (to - from) * (F64(i + 1) / 10))
    if passed.all(point => distance_from(shaft, point) <= 10.0) {
      line.push(to)
      along = next
    }
  }

  line
}

fn any_point_beside(edit rng: Rng, shaft: Shaft, along: F64) -> Point {
  loop {
    offset = between(edit rng, -10, 10)
    point = shaft.spine().at(along) + Point.toward(shaft.heading_at(along) + pi / 2) * offset

    // Deep inside a corner, the point would be beside some other place.
    if distance_from(shaft, point) >= offset.abs() - 1.0 { return point }
  }
}

fn distance_from(shaft: Shaft, point: Point) -> F64 {
  ends = shaft.spine().points
  var least = F64.infinity()
  for i in 1..ends.size {
    least = min(least, point.distance_to_segment(ends[i - 1], ends[i]))
  }

  least
}

// Whether it has the same barbs in the same order, and no gap or ruffled barb that the other lacks.
fn is_no_worse(feather: Feather, other: Feather) -> Bool {
  for side in Side.all {
    (vane, other_vane) = (feather.vane(side), other.vane(side))
    if vane.roots != other_vane.roots { return false }
    for i, joint in vane.joints {
      if joint == :gap and other_vane.joints[i] != :gap { return false }
    }

    for i, is_ruffled in vane.is_ruffled {
      if is_ruffled and not other_vane.is_ruffled[i] { return false }
    }
  }

  true
}

// The feather as it is at each point of a stroke.
fn stages_of(feather: Feather, line: [Point]) -> List<Feather> {
  var gesture = Gesture(table_with(feather), :preen, :swan, line[0], 0, 1)
  var stages = List<Feather>()
  for point in line {
    gesture.extend(point, 0)
    stages.push(gesture.design.feathers[0].value)
  }

  stages
}

test "following any shaft up never harms a feather, and down never mends it" (seed: u32) {
  set_time_limit(2m)
  var rng = random.new(seed)
  feather = tousled(edit rng, any_curled_feather(edit rng))
  low = rng.float()
  line = any_line_along(edit rng, feather.shaft, low, between(edit rng, low, 1))
  (up, down) = (stages_of(feather, line), stages_of(feather, line.reversed()))
  for i in 1..line.size {
    expect is_no_worse(up[i], up[i - 1])
    expect is_no_worse(down[i - 1], down[i])
  }
}

// A feather whose base or tip is turned back by 135 degrees or more.
fn any_hooked_feather(edit rng: Rng) -> Feather {
  corner = at(between(edit rng, 60, 600), 0)
  turn = between(edit rng, 0.75 * pi, 1.25 * pi)
  line = [at(0, 0), corner, corner + Point.toward(turn) * between(edit rng, 20, 60)]
  drawn(if rng.below(2) == 0 { line.reversed() } else { line }, pace: between(edit rng, 150, 900))
}

// A finger that strays or leaps on such a shaft can find itself going against the nearest stretch.
test "even on a hook or a loop, keeping right on the shaft never goes the wrong way" (seed: u32) {
  set_time_limit(2m)
  var rng = random.new(seed)
  grown = if rng.below(2) == 0 {
    any_hooked_feather(edit rng)
  } else {
    any_knotted_feather(edit rng)
  }

  feather = tousled(edit rng, grown)
  (spine, stride) = (feather.shaft.spine(), between(edit rng, 2, 8) / feather.shaft.length)
  line =
    List.filled_by((1.0 / stride).to_int_clamped() + 2, i => spine.at(min(F64(i) * stride, 1.0)))
  (up, down) = (stages_of(feather, line), stages_of(feather, line.reversed()))
  for i in 1..line.size {
    expect is_no_worse(up[i], up[i - 1])
    expect is_no_worse(down[i - 1], down[i])
  }
}

test "a stroke ruffles or mends a hooked quill, at least as far as its hook" {
  line = [at(0, 0), at(400, 0), at(370, 10)]
  quill = drawn(line)
  expect doubles_back(quill.shaft)
  ruffled = preened(quill, line.reversed())
  mended = preened(ruffled, line)
  for side in Side.all {
    below_hook = quill.vane(side).barb_count() * 4 / 5
    expect not ruffled.vane(side).is_ruffled[..below_hook].has(false)
    expect not mended.vane(side).is_ruffled[..below_hook].has(true)
  }
}

test "one stroke up any shaft smooths every barb, and one down it ruffles them all" (seed: u32) {
  set_time_limit(2m)
  var rng = random.new(seed)
  feather = tousled(edit rng, any_curled_feather(edit rng))
  line = any_line_along(edit rng, feather.shaft, 0, 1)
  expect is_smooth(preened(feather, line))
  expect ruffled_count(preened(feather, line.reversed())) == feather.barb_count()
}

test "a finger that runs off either end of any shaft is still following it" (seed: u32) {
  set_time_limit(2m)
  var rng = random.new(seed)
  feather = tousled(edit rng, any_curled_feather(edit rng))
  for (along, outward) in [(0.0, -1.0), (1.0, 1.0)] {
    forward = Point.toward(feather.shaft.heading_at(along))
    beyond = between(edit rng, 0, 100)
    point = feather.shaft.spine().at(along) + forward * (outward * beyond)

    // Once another stretch is nearer, the finger is on that one's vane.
    if distance_from(feather.shaft, point) < beyond - 0.001 { continue }
    line = [point - forward * 4, point + forward * 4]
    expect is_no_worse(preened(feather, line), feather)
    expect is_no_worse(feather, preened(feather, line.reversed()))
  }
}

// The feather after a place on its shaft is pulled aside, in strides of about this length.
fn pulled(feather: Feather, along: F64, pull: Point, stride: F64) -> Feather {
  start = feather.shaft.spine().at(along)
  count = (pull.length() / stride).to_int_clamped(1)
  line = List.filled_by(count + 1, i => start + pull * (F64(i) / F64(count)))
  stroked(table_with(feather), :bend, line).feathers[0].value
}

// The number of barbs between each gap and the next.
fn gap_spacings(feather: Feather) -> List<Int> {
  var spacings = List<Int>()
  for side in Side.all {
    joints = feather.vane(side).joints
    gaps = List.filled_by(joints.size, i => i).filter(i => joints[i] == :gap)
    for i in 1..gaps.size { spacings.push(gaps[i] - gaps[i - 1]) }
  }

  spacings
}

test "a drag doesn't shred a quill, however short its strides" {
  line = crook(each(60.0, 76.0, 80.0, 82.0), pi / 2)
  quill = preened(drawn(line), line)
  expect is_smooth(quill)
  bent = pulled(quill, 1, at(20, 250), each(1000.0, 30.0, 3.0))
  expect 7 <= bent.gap_count() <= 9
  expect gap_spacings(bent).all(barbs => barbs > 7)
}

test "nor does one drag after another, and none of them closes a gap" (seed: u32) {
  set_time_limit(2m)
  var rng = random.new(seed), feather = any_feather(edit rng)
  for _ in 0..3 {
    pull = Point.toward(between(edit rng, -pi, pi)) * between(edit rng, 0, 200)
    bent = pulled(feather, rng.float(), pull, between(edit rng, 15, 60))
    expect gap_spacings(bent).all(barbs => barbs > 7)
    expect is_no_worse(feather, bent)
    feather = bent
  }
}

// Where the hand is, in pixels, and how many milliseconds it took to get there.
data Move { to: Point, ms: F64 }

fn drawn_by(moves: [Move], pixel: F64) -> Feather {
  var gesture = Gesture(Design(), :draw, :swan, at(0, 0), 0, pixel), time = 0.0
  for move in moves {
    time += move.ms
    gesture.extend(move.to * pixel, time)
  }

  gesture.design.feathers[0].value
}

// A straight stroke at a steady pace, in pixels a second.
fn any_steady_stroke(edit rng: Rng, pixel: F64, pace: F64) -> List<Move> {
  length = between(edit rng, max(90.0, 90.0 / pixel), min(300.0, 1100.0 / pixel))
  count = (length / pace / between(edit rng, 0.004, 0.05)).to_int_clamped(6, 150)
  step = Point.toward(between(edit rng, -pi, pi)) * (length / F64(count))
  List.filled_by(count, i => Move { to: step * F64(i + 1), ms: 1000.0 * step.length() / pace })
}

// A hand that flickers between two places near a spot, or wanders all round it.
fn any_tremble(edit rng: Rng, spot: Point) -> List<Move> {
  places = List.filled_by([2, 40][rng.below(2)], _ => any_point_near(edit rng, spot, 3))
  ms = between(edit rng, 8, 200)
  count = (between(edit rng, 130, 1500) / ms).to_int_clamped() + 1
  List.filled_by(count, i => Move { to: places[i % places.size], ms })
}

test "trembling within 3 pixels of a spot doesn't soften or lengthen a feather, in any view" (
  seed: u32,
) {
  set_time_limit(2m)
  var rng = random.new(seed)
  pixel = any_pixel(edit rng)
  steady = any_steady_stroke(edit rng, pixel, between(edit rng, 2.0, 7.5).exp())
  var moves = copy steady
  for before in [steady.size, steady.size / 2, 0] {
    if rng.below(2) == 0 { continue }
    spot = if before == 0 { at(0, 0) } else { steady[before - 1].to }
    moves = moves[..before] + any_tremble(edit rng, spot) + moves[before..]
  }

  (feather, wanted) = (drawn_by(moves, pixel), drawn_by(steady, pixel))
  expect feather.softness.is_near(wanted.softness, 0.01)

  // The tip may be anywhere in the tremble.
  expect feather.shaft.length.is_near(wanted.shaft.length, 6.0 * pixel + 2.0)
}

test "a hand that creeps steadily makes a plume, in any view" (seed: u32) {
  set_time_limit(2m)
  var rng = random.new(seed)
  pixel = any_pixel(edit rng)
  moves = any_steady_stroke(edit rng, pixel, between(edit rng, 2, 300) / pixel)
  expect drawn_by(moves, pixel).kind() == :plume
}

// Places on a shaft from one to another, which are given in units from its base, in uneven steps.
fn any_run_along(
  edit rng: Rng,
  shaft: Shaft,
  from: F64,
  to: F64,
  longest_step: F64,
) -> List<Point> {
  var along = from, line = List<Point>()
  while along != to {
    step = between(edit rng, 0.1, 1) * longest_step
    along = if from < to { min(along + step, to) } else { max(along - step, to) }
    line.push(shaft.spine().at(along / shaft.length))
  }

  line
}

fn preened_in_view(feather: Feather, line: [Point], pixel: F64) -> Feather {
  stroked(table_with(feather), :preen, line, pixel: pixel).feathers[0].value
}

test "slips of up to 8 pixels harm no feather, on landing, on the way or on lifting" (seed: u32) {
  set_time_limit(2m)
  var rng = random.new(seed)
  (feather, pixel) = (tousled(edit rng, any_curled_feather(edit rng)), any_pixel(edit rng))
  var along = rng.float() * feather.shaft.length
  var line: List<Point> = [feather.shaft.spine().at(along / feather.shaft.length)]
  for onward in [between(edit rng, 0, 60), between(edit rng, 0, 60), 0.0] {
    low = max(along - min(between(edit rng, 0, 12), 8.0) * pixel, 0.0)
    line += any_run_along(edit rng, feather.shaft, along, low, 8.0 * pixel)
    if onward == 0.0 { break }
    along = min(along + onward, feather.shaft.length)
    line += any_run_along(edit rng, feather.shaft, low, along, 15)
  }

  expect is_no_worse(preened_in_view(feather, line, pixel), feather)
}

test "nor does a finger that trembles on any barb" (seed: u32) {
  set_time_limit(2m)
  var rng = random.new(seed)
  (feather, pixel) = (any_feather(edit rng), any_pixel(edit rng))
  barbs = resting_pose(feather).barbs
  spot = barbs[rng.below(barbs.size)].curve.at(rng.float())
  line = List.filled_by(20, _ => any_point_near(edit rng, spot, 3.0 * pixel))
  expect is_no_worse(preened_in_view(feather, line, pixel), feather)
}

test "a slip of 20 pixels ruffles, on landing or after a stroke, in any view" (seed: u32) {
  set_time_limit(2m)
  var rng = random.new(seed)
  (quill, pixel) = (drawn([at(0, 0), at(520, 0)]), any_pixel(edit rng))
  (top, longest_step) = (between(edit rng, 250, 520), between(edit rng, 1, 20) * pixel)
  start = top - max(between(edit rng, -20, 60), 0.0)
  line = [at(start, 0)]
    + any_run_along(edit rng, quill.shaft, start, top, longest_step)
    + any_run_along(edit rng, quill.shaft, top, top - 20.0 * pixel, longest_step)
  expect preened_in_view(quill, line, pixel).gap_count() > 0
}
