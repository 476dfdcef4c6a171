// Whole strokes of the tools, on feathers that other strokes have made.
import math { pi }
import random
import ./feather { Side }
import ./hand { at, crook }
import ./workbench {
  any_feather, between, drawn, is_no_worse, is_smooth, preened, ruffled_count, stroked, table_with,
}

test "one stroke mends a crook, and ruffles another that lies on it the other way round" {
  line = crook(40, pi)
  pile = stroked(stroked(Design(), :draw, line), :draw, line.reversed())
  feathers = stroked(pile, :preen, line).feathers
  expect is_smooth(feathers[0].value)
  expect ruffled_count(feathers[1].value) == feathers[1].barb_count()
}

// The feather after a place on its shaft is pulled aside, in strides of about this length.
fn pulled(feather: Feather, along: F64, pull: Point, stride: F64) -> Feather {
  start = feather.shaft.spine().at(along)
  count = (pull.length() / stride).to_int_clamped(1)
  line = List.filled_by(count + 1, i => start + pull * (F64(i) / F64(count)))
  stroked(table_with(feather), :bend, line).feathers[0].value
}

// The number of barbs between each gap and the next.
fn gap_spacings(feather: Feather) -> List<Int> {
  var spacings = List<Int>()
  for side in Side.all {
    joints = feather.vane(side).joints
    gaps = List.filled_by(joints.size, i => i).filter(i => joints[i] == :gap)
    for i in 1..gaps.size { spacings.push(gaps[i] - gaps[i - 1]) }
  }

  spacings
}

test "a drag doesn't shred a quill, however short its strides" {
  line = crook(each(60.0, 76.0, 80.0, 82.0), pi / 2)
  quill = preened(drawn(line), line)
  expect is_smooth(quill)
  bent = pulled(quill, 1, at(20, 250), each(1000.0, 30.0, 3.0))
  expect 7 <= bent.gap_count() <= 9
  expect gap_spacings(bent).all(barbs => barbs > 7)
}

test "one drag after another with Bend shreds no vane, and closes no gap" (seed: u32) {
  set_time_limit(2m)
  var rng = random.new(seed), feather = any_feather(edit rng)
  for _ in 0..3 {
    pull = Point.toward(between(edit rng, -pi, pi)) * between(edit rng, 0, 200)
    bent = pulled(feather, rng.float(), pull, between(edit rng, 15, 60))
    expect gap_spacings(bent).all(barbs => barbs > 7)
    expect is_no_worse(feather, bent)
    feather = bent
  }
}
