import math { pi }
import random
import ./design { Design }
import ./gesture { Gesture }
import ./hand { at }
import ./workbench { any_pixel, any_point_near, between, stroked }

test "a shaky line grows a feather if it gets anywhere, and shows as a stub until then" (
  seed: u32,
) {
  set_time_limit(2m)
  var rng = random.new(seed), gesture = Gesture(Design(), :draw, :swan, at(0, 0), 0, 1)
  (shake, drift) = (between(edit rng, 2, 12), between(edit rng, 0, 4))
  for i in 1..=40 {
    hand = at(drift * F64(i), 0) + Point.toward(between(edit rng, -pi, pi)) * shake
    gesture.extend(hand, 0)
    match gesture.design.feathers.first() {
      some(feather) => expect feather.shaft.length >= 35.0 and gesture.stub().is_empty()
      none => expect hand.length() < 75.0 and not gesture.stub().is_empty()
    }
  }
}

test "a stroke that stays within 32 pixels of its start grows nothing, in any view" (seed: u32) {
  var rng = random.new(seed)
  (pixel, start) = (any_pixel(edit rng), any_point_near(edit rng, at(0, 0), 300))
  line = [start] + List.filled_by(rng.below(30), _ => any_point_near(edit rng, start, 32.0 * pixel))
  expect stroked(Design(), :draw, line, pixel: pixel) == Design()
}

test "a stroke that gets 33 pixels from its start can grow a feather, even if it comes back" {
  line = [at(0, 0), at(165, 0), at(100, 100)]
  expect stroked(Design(), :draw, line, pixel: 5).feathers.size == 1
}

test "a stroke has to be 70 units long, and stops at 1,200" {
  var stroke = Stroke(Point {}, 0, 1)
  stroke.notice(Point { x: 69 })
  stroke.extend(Point { x: 69 }, 10)
  expect stroke.has_left_spot and stroke.shaft() is none
  stroke.extend(Point { x: 5000 }, 20)
  stroke.extend(Point { y: 5000 }, 30)
  expect stroke.shaft() is not none
  expect stroke.path().map(point => point.x.round()) == [0.0, 69.0, 1200.0]
}

test "a long tremble uses up none of a stroke's length" {
  var stroke = Stroke(Point {}, 0, 1)
  for i in 1..=1000 { stroke.extend(Point { x: F64(i % 2) * 6 - 3 }, F64(i) * 10) }
  expect stroke.path_length() < shortest_path
  stroke.extend(Point { y: 1190 }, 10_010)
  expect stroke.path().last() == Point { y: 1190 }
}
