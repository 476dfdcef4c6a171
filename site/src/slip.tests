import random { Rng }
import ./hand { at }
import ./pose { resting_pose }
import ./workbench {
  any_curled_feather, any_feather, any_pixel, any_point_near, between, drawn, is_no_worse, preened,
  tousled,
}

// Places on a shaft from one to another, which are given in units from its base, in uneven steps.
fn any_run_along(
  edit rng: Rng,
  shaft: Shaft,
  from: F64,
  to: F64,
  longest_step: F64,
) -> List<Point> {
  var along = from, line = List<Point>()
  while along != to {
    step = between(edit rng, 0.1, 1) * longest_step
    along = if from < to { min(along + step, to) } else { max(along - step, to) }
    line.push(shaft.spine().at(along / shaft.length))
  }

  line
}

test "slips of up to 8 pixels harm no feather, on landing, on the way or on lifting" (seed: u32) {
  set_time_limit(2m)
  var rng = random.new(seed)
  (feather, pixel) = (tousled(edit rng, any_curled_feather(edit rng)), any_pixel(edit rng))
  var along = rng.float() * feather.shaft.length
  var line: List<Point> = [feather.shaft.spine().at(along / feather.shaft.length)]
  for onward in [between(edit rng, 0, 60), between(edit rng, 0, 60), 0.0] {
    low = max(along - min(between(edit rng, 0, 12), 8.0) * pixel, 0.0)
    line += any_run_along(edit rng, feather.shaft, along, low, 8.0 * pixel)
    if onward == 0.0 { break }
    along = min(along + onward, feather.shaft.length)
    line += any_run_along(edit rng, feather.shaft, low, along, 15)
  }

  expect is_no_worse(preened(feather, line, pixel: pixel), feather)
}

test "a finger that trembles on any barb harms no feather" (seed: u32) {
  set_time_limit(2m)
  var rng = random.new(seed)
  (feather, pixel) = (any_feather(edit rng), any_pixel(edit rng))
  barbs = resting_pose(feather).barbs
  spot = barbs[rng.below(barbs.size)].curve.at(rng.float())
  line = List.filled_by(20, _ => any_point_near(edit rng, spot, 3.0 * pixel))
  expect is_no_worse(preened(feather, line, pixel: pixel), feather)
}

test "a slip of 20 pixels ruffles, on landing or after a stroke, in any view" (seed: u32) {
  set_time_limit(2m)
  var rng = random.new(seed)
  (quill, pixel) = (drawn([at(0, 0), at(520, 0)]), any_pixel(edit rng))
  (top, longest_step) = (between(edit rng, 250, 520), between(edit rng, 1, 20) * pixel)
  start = top - max(between(edit rng, -20, 60), 0.0)
  line = [at(start, 0)]
    + any_run_along(edit rng, quill.shaft, start, top, longest_step)
    + any_run_along(edit rng, quill.shaft, top, top - 20.0 * pixel, longest_step)
  expect preened(quill, line, pixel: pixel).gap_count() > 0
}
