// Whole strokes of the Preen tool, on feathers that the other tools have made.
import math { pi }
import ./hand { at, crook }

// The table after one stroke, at a pace in units a second.
fn stroked(design: Design, tool: Tool, line: [Point], pace: F64 = 1500.0) -> Design {
  var gesture = Gesture(design, tool, :swan, line[0], 0), time = 0.0
  for i in 1..line.size {
    time += 1000.0 * line[i - 1].distance_to(line[i]) / pace
    gesture.extend(line[i], time)
  }

  gesture.design
}

fn drawn(line: [Point], pace: F64 = 1500.0) -> Feather {
  stroked(Design {}, :draw, line, pace: pace).feathers[0].value
}

fn preened(feather: Feather, line: [Point]) -> Feather {
  stroked(Design { feathers: [Frozen.of(feather)] }, :preen, line).feathers[0].value
}

fn ruffled_count(feather: Feather) -> Int {
  (feather.left.is_ruffled + feather.right.is_ruffled).count(is_ruffled => is_ruffled)
}

fn is_smooth(feather: Feather) -> Bool { feather.gap_count() == 0 and ruffled_count(feather) == 0 }

test "a stroke mends a crook, and neither another nor one down its last stretch changes it" {
  line = crook(40, pi)
  quill = drawn(line)
  expect quill.kind() == :quill and quill.gap_count() > 0
  mended = preened(quill, line)
  expect mended.gap_count() == 0 and ruffled_count(mended) == 0
  expect mended.barb_count() == quill.barb_count()
  expect preened(mended, line) == mended
  expect preened(mended, line[line.size - 7..]) == mended
}

test "a stroke smooths a plume that curls either way, and leaves it a plume" {
  line = crook(80, each(pi, -pi))
  mended = preened(drawn(line, pace: 150), line)
  expect is_smooth(mended) and mended.kind() == :plume
}

test "a stroke that keeps 8 to the inside of a bend mends it" {
  inside = crook(32, 2 * pi / 3).map(point => point + at(8, 0))
  expect is_smooth(preened(drawn(crook(40, 2 * pi / 3)), inside))
}

test "a backward stroke ruffles all of a curled plume and closes none of its gaps" {
  line = crook(80, each(pi, -pi))
  plume = drawn(line, pace: 150)
  ruffled = preened(plume, line.reversed())
  expect plume.gap_count() > 0 and ruffled_count(ruffled) == plume.barb_count()
  joints = ruffled.left.joints + ruffled.right.joints
  for i, was in plume.left.joints + plume.right.joints {
    if was == :gap { expect joints[i] == :gap }
  }

  expect is_smooth(preened(ruffled, line))
}

test "a backward stroke out on one vane of a straight quill ruffles only what it touches" {
  quill = drawn([at(0, 0), at(520, 0)])
  ruffled = preened(quill, List.filled_by(16, i => at(400.0 - 10.0 * F64(i), 40)))
  expect ruffled.left == quill.left
  expect not ruffled.right.is_ruffled[70..130].has(false)
  expect not ruffled.right.is_ruffled[..30].has(true)
  expect not ruffled.right.is_ruffled[160..].has(true)
}
