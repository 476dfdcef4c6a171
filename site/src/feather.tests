import random
import ./point { Point, turn_between }
import ./workbench { any_feather, any_line, eastward }

// Where on the shaft each of a vane's gaps is.
fn gap_places(vane: Vane) -> List<F64> {
  var places = List<F64>()
  for barb, joint in vane.joints {
    if joint == :gap { places.push(on_shaft(place_of(vane, barb))) }
  }

  places
}

expect eastward(0, length: 70).barb_count() == 200
expect eastward(0).barb_count() == 400
expect eastward(1, length: 1200).barb_count() == 560

test "a sleek vane is one clump above its down" {
  feather = eastward(0)
  top = feather.vane(each(Side.left, Side.right)).clumps().last() else panic("no clumps")
  expect top.start <= 20 and top.end == 200
  expect feather.gap_count() == 0
}

test "a plume hangs in wisps of a few barbs" {
  feather = eastward(1)
  expect feather.clump_count() > 240
  expect feather.left.clumps().all(clump => clump.end - clump.start < 10)
}

test "a gentle curve opens no gaps" {
  arc = List.filled_by(50, i => Point.toward(F64(i) / 50) * 500)
  expect Feather.grow(1, Shaft.through(arc), 0).gap_count() == 0
}

test "a tight bend opens gaps at the corner, and only on its outside" (id: u8) {
  // The shaft heads east, so a turn to the south has the left vane on its outside.
  (y, outside, inside) = each((200.0, Side.left, Side.right), (-200.0, Side.right, Side.left))
  feather = Feather.grow(id, Shaft.through([Point {}, Point { x: 300 }, Point { x: 300, y }]), 0)
  places = gap_places(feather.vane(outside))
  expect places.size >= 2 and places.all(along => along.is_near(0.6, 0.1))
  expect places.any(along => along.is_near(0.6, 0.03))
  expect feather.vane(inside).gap_count() == 0
}

// A shaft of 521 that's curved all the way. A positive radius turns to the right.
fn arc_of(radius: F64) -> Shaft { eastward(0).shaft.turned_by(along => along * 521 / radius) }

// The longest barbs are 80 on a quill's left, 105 on its right and 161 on a plume. An edge that far
// out is stretched by 45% at a radius of 178, 234 or 357. Barbs that are 14% further apart than the
// mean part at 203, 267 or 407.
test "the wider the vane, the gentler the curve that opens it" {
  (softness, outside, holds, opens) = each(
    (0.0, Side.left, 207.0, 195.0),
    (0.0, Side.right, -272.0, -256.0),
    (1.0, Side.left, 415.0, 380.0),
    (1.0, Side.right, -415.0, -380.0),
  )
  var feather = eastward(softness)
  feather.bend(arc_of(holds))
  expect feather.gap_count() == 0
  feather.bend(arc_of(opens))
  expect feather.gap_count() == feather.vane(outside).gap_count() > 0
  expect Feather.grow(1, arc_of(opens), softness) == feather
}

test "an S opens each vane at its own bend, and straightening it closes nothing" {
  var feather = eastward(each(0.0, 0.5))
  upright = copy feather.shaft
  feather.bend(upright.turned_by(along => ramp(0.5, 0.6, along) - ramp(0.75, 0.85, along)))
  (left, right) = (gap_places(feather.left), gap_places(feather.right))
  expect left.size >= 2 and left.all(along => 0.49 < along < 0.6)
  expect right.size >= 2 and right.all(along => 0.74 < along < 0.85)
  feather.bend(upright)
  expect gap_places(feather.left) == left and gap_places(feather.right) == right
}

// A plain model of strain: the edge of a vane is stretched by its width times the shaft's
// curvature, which is measured here from the shaft's points. There's one figure for each barb.
fn edge_stretches(feather: Feather, side: Side) -> List<F64> {
  (vane, points) = (feather.vane(side), feather.shaft.spine().points)
  links = points.size - 1
  List.filled_by(vane.barb_count(), barb => {
    place = place_of(vane, barb)
    corner = (on_shaft(place) * F64(links)).round().to_int_clamped(0, links)
    if corner == links { return 0.0 }
    (before, after) = (points[corner] - points[corner - 1], points[corner + 1] - points[corner])
    rightward = turn_between(before.angle(), after.angle()) / before.length()
    feather.barb_length(side, place) * if side == :left { rightward } else { -rightward }
  })
}

// Barbs that grow further apart than the mean are pulled that much harder.
test "on any shaft, gaps open where the vane's edge is stretched by 45%" (seed: u32) {
  set_time_limit(2m)
  var rng = random.new(seed)
  var feather = Feather.grow(Int(seed) % 1000, Shaft.through(any_line(edit rng)), rng.float())
  side = Side.all[rng.below(2)]
  (joints, stretches) = (feather.vane(side).joints, edge_stretches(feather, side))
  roots = feather.vane(side).roots
  mean_spacing = F64(roots[joints.size] - roots[0]) / F64(joints.size)
  for i, joint in joints {
    spacing = F64(roots[i + 1] - roots[i]) / mean_spacing
    if joint == :gap { expect spacing * max(stretches[i], stretches[i + 1]) > 0.44 }
    if spacing * min(stretches[i], stretches[i + 1]) > 0.46 {
      expect joints[max(i - 7, 0)..min(i + 8, joints.size)].any(other => other != :hooked)
    }
  }
}

test "holding any feather as it's bent opens no more gaps" (seed: u32) {
  set_time_limit(2m)
  var rng = random.new(seed)
  bent = any_feather(edit rng)
  var held = copy bent
  held.bend(bent.shaft)
  expect held == bent
}

test "any scribble grows a feather" (corners: List<(i8, i8)>, softness: u8) {
  path = [Point {}] + corners.map(((x, y)) => Point { x: F64(x), y: F64(y) })
  feather = Feather.grow(1, Shaft.through(path), F64(softness) / 255)
  expect feather.shaft.spine().at(1).length().is_finite()
}
