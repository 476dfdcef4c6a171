import ./point { Point }

fn straight(length: F64, softness: Softness) -> Feather {
  Feather.grow(1, Shaft.through([Point {}, Point { x: length }]), softness)
}

// Where on the shaft each of a vane's gaps is.
fn gap_places(vane: Vane) -> List<F64> {
  var places = List<F64>()
  for barb, joint in vane.joints {
    if joint == :gap { places.push(on_shaft(place_of(vane, barb))) }
  }

  places
}

expect straight(70, 0).barb_count() == 200
expect straight(521, 0).barb_count() == 400
expect straight(1200, 1).barb_count() == 560

test "a sleek vane is one clump above its down" {
  feather = straight(521, 0)
  top = feather.vane(each(Side.left, Side.right)).clumps().last() else panic("no clumps")
  expect top.start <= 20 and top.end == 200
  expect feather.gap_count() == 0
}

test "a plume hangs in wisps of a few barbs" {
  feather = straight(521, 1)
  expect feather.clump_count() > 240
  expect feather.left.clumps().all(clump => clump.end - clump.start < 10)
}

test "a gentle curve opens no gaps" {
  arc = List.filled_by(50, i => Point.toward(F64(i) / 50) * 500)
  expect Feather.grow(1, Shaft.through(arc), 0).gap_count() == 0
}

test "a tight bend opens gaps at the corner, and only on its outside" (id: u8) {
  // The shaft heads east, so a turn to the south has the left vane on its outside.
  (y, outside, inside) = each((200.0, Side.left, Side.right), (-200.0, Side.right, Side.left))
  feather = Feather.grow(id, Shaft.through([Point {}, Point { x: 300 }, Point { x: 300, y }]), 0)
  places = gap_places(feather.vane(outside))
  expect places.size >= 2 and places.all(along => along.is_near(0.6, 0.1))
  expect places.any(along => along.is_near(0.6, 0.03))
  expect feather.vane(inside).gap_count() == 0
}

test "any scribble grows a feather" (corners: List<(i8, i8)>, softness: u8) {
  path = [Point {}] + corners.map(((x, y)) => Point { x: F64(x), y: F64(y) })
  feather = Feather.grow(1, Shaft.through(path), F64(softness) / 255)
  expect feather.shaft.spine().at(1).length().is_finite()
}
