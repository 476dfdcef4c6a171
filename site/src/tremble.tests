import math { pi }
import random { Rng }
import ./design { Design }
import ./feather { Feather }
import ./gesture { Gesture }
import ./hand { at }
import ./workbench { any_pixel, any_point_near, between }

// Where the hand is, in pixels, and how many milliseconds it took to get there.
data Move { to: Point, ms: F64 }

fn drawn_by(moves: [Move], pixel: F64) -> Feather {
  var gesture = Gesture(Design(), :draw, :swan, at(0, 0), 0, pixel), time = 0.0
  for move in moves {
    time += move.ms
    gesture.extend(move.to * pixel, time)
  }

  gesture.design.feathers[0].value
}

// A straight stroke at a steady pace, in pixels a second.
fn any_steady_stroke(edit rng: Rng, pixel: F64, pace: F64) -> List<Move> {
  length = between(edit rng, max(90.0, 90.0 / pixel), min(300.0, 1100.0 / pixel))
  count = (length / pace / between(edit rng, 0.004, 0.05)).to_int_clamped(6, 150)
  step = Point.toward(between(edit rng, -pi, pi)) * (length / F64(count))
  List.filled_by(count, i => Move { to: step * F64(i + 1), ms: 1000.0 * step.length() / pace })
}

// A hand that flickers between two places near a spot, or wanders all round it.
fn any_tremble(edit rng: Rng, spot: Point) -> List<Move> {
  places = List.filled_by([2, 40][rng.below(2)], _ => any_point_near(edit rng, spot, 3))
  ms = between(edit rng, 8, 200)
  count = (between(edit rng, 130, 1500) / ms).to_int_clamped() + 1
  List.filled_by(count, i => Move { to: places[i % places.size], ms })
}

test "trembling within 3 pixels of a spot doesn't soften or lengthen a feather, in any view" (
  seed: u32,
) {
  set_time_limit(2m)
  var rng = random.new(seed)
  pixel = any_pixel(edit rng)
  steady = any_steady_stroke(edit rng, pixel, between(edit rng, 2.0, 7.5).exp())
  var moves = copy steady
  for before in [steady.size, steady.size / 2, 0] {
    if rng.below(2) == 0 { continue }
    spot = if before == 0 { at(0, 0) } else { steady[before - 1].to }
    moves = moves[..before] + any_tremble(edit rng, spot) + moves[before..]
  }

  (feather, wanted) = (drawn_by(moves, pixel), drawn_by(steady, pixel))
  expect feather.softness.is_near(wanted.softness, 0.01)

  // The tip may be anywhere in the tremble.
  expect feather.shaft.length.is_near(wanted.shaft.length, 6.0 * pixel + 2.0)
}

test "a hand that creeps steadily makes a plume, in any view" (seed: u32) {
  set_time_limit(2m)
  var rng = random.new(seed)
  pixel = any_pixel(edit rng)
  moves = any_steady_stroke(edit rng, pixel, between(edit rng, 2, 300) / pixel)
  expect drawn_by(moves, pixel).kind() == :plume
}
