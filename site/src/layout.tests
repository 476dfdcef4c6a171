import random { Rng }
import ./bounds { Bounds }
import ./fan { extent_of }
import ./pose { resting_pose }
import ./samples { sample_design }
import ./workbench { any_change, any_feather, between, stroked, tousled }

fn placements_at(gathered: F64) -> List<Placement> {
  design = sample_design()
  lay_out(
    design,
    Grip(Camera(Point { x: 1280, y: 640 }, design), extent_of(design), Whirl(), gathered),
    Air {},
  )
}

test "in the fan, every feather is at the pivot, and the outermost two mirror each other" {
  placements = placements_at(1)
  expect placements.all(placement => placement.at.distance_to(Point { y: 176 }) < 1.0)
  (right, left) = (placements[0], placements[1])
  expect right.flip == 1.0 and left.flip == -1.0
  expect right.heading.is_near(-15.0 * pi / 180, 0.001)
    and left.heading.is_near(-165.0 * pi / 180, 0.001)
}

test "the feathers set off for the fan from where they lay" {
  for placement in placements_at(0.001) {
    expect placement.at.distance_to(placement.feather.shaft.base) < 0.1
    expect placement.scale.is_near(1, 0.001) and placement.flip.is_near(1, 0.001)
  }
}

test "a feather that's aside shrinks where it lies, and is gone once the fan is gathered" {
  design = sample_design().arranged(:send(4, :aside))
  jays = [0.0, 0.5, 1.0].map(gathered => {
    grip = Grip(Camera(Point { x: 1280, y: 640 }, design), extent_of(design), Whirl(), gathered)
    lay_out(design, grip, Air {}).filter(placement => placement.feather.id == 4)
  })

  expect jays.map(found => found.map(jay => jay.scale)) == [[1.0], [0.5], []]
  expect jays[1][0].at == jays[0][0].at
}

test "a rush of air shakes the fan's ribs a little, each in its own time" {
  design = sample_design()
  grip = Grip(Camera(Point { x: 1280, y: 640 }, design), extent_of(design), Whirl(), 1)
  (still, shaken) = (placements_at(1), lay_out(design, grip, Air { seconds: 1, flutter: 1 }))
  turns = List.filled_by(still.size, i => shaken[i].heading - still[i].heading)
  expect turns.all(turn => turn.abs() < 0.05)
  expect turns.any(turn => turn > 0.02) and turns.any(turn => turn < -0.02)
}

// Up to three feathers of any shape, anywhere on a table of up to 4,000 across.
fn any_design(edit rng: Rng) -> Design {
  var design = Design()
  for _ in 0..=rng.below(3) {
    var feather = Feather { ..tousled(edit rng, any_feather(edit rng)), id: design.next_id() }
    feather.shaft.base = Point.toward(between(edit rng, -pi, pi)) * between(edit rng, 0, 2000)
    design.put(feather)
  }

  design
}

fn any_camera(edit rng: Rng, design: Design) -> Camera {
  Camera(Point { x: between(edit rng, 300, 2400), y: between(edit rng, 200, 1600) }, design)
}

// Where a point of a feather is drawn.
fn placed(placement: Placement, point: Point) -> Point {
  shaft = placement.feather.shaft
  turn = ((point - shaft.base).angle() - shaft.reach().angle()) * placement.flip
  placement.at
    + Point.toward(placement.heading + turn) * (point.distance_to(shaft.base) * placement.scale)
}

// In pixels from the middle of the canvas.
fn bounds_of_fan(design: Design, camera: Camera, grip: Grip) -> Bounds {
  var bounds = Bounds(Point {})
  for placement in lay_out(design, grip, Air {}) {
    for barbs in resting_pose(placement.feather.value).barbs.chunks(5) {
      bounds.include(placed(placement, barbs[0].curve.tip) * camera.scale)
    }
  }

  bounds
}

test "any fan at rest is all in the picture, and fills most of it one way" (seed: u32) {
  set_time_limit(2m)
  var rng = random.new(seed)
  design = any_design(edit rng)
  camera = any_camera(edit rng, design)
  bounds = bounds_of_fan(design, camera, Grip(camera, extent_of(design), Whirl(), 1))
  half = camera.size / 2
  expect -half.x < bounds.low.x and bounds.high.x < half.x
  expect -half.y < bounds.low.y and bounds.high.y < half.y
  expect max(bounds.size().x / camera.size.x, bounds.size().y / camera.size.y) > 0.6
}

test "any arranged fan at rest is all in the picture" (seed: u32) {
  set_time_limit(2m)
  var rng = random.new(seed), design = any_design(edit rng)
  for _ in 0..30 { design = design.arranged(any_change(edit rng, design)) }
  camera = any_camera(edit rng, design)
  bounds = bounds_of_fan(design, camera, Grip(camera, extent_of(design), Whirl(), 1))
  half = camera.size / 2
  expect -half.x < bounds.low.x and bounds.high.x < half.x
  expect -half.y < bounds.low.y and bounds.high.y < half.y
}

test "a fan is painted as large as it's shown, though a feather lay far out on the table" {
  design = stroked(sample_design(), :move, [Point { x: 190, y: 180 }, Point { x: 1100, y: 180 }])
  grip = Grip(Camera(Point { x: 900, y: 630 }, design), extent_of(design), Whirl(), 1)
  for placement in lay_out(design, grip, Air {}) { expect placement.zoom >= placement.scale }
}

test "any fan is painted no smaller than it's shown, and not needlessly large" (seed: u32) {
  set_time_limit(2m)
  var rng = random.new(seed), whirl = Whirl()
  design = any_design(edit rng)
  (camera, extent) = (any_camera(edit rng, design), extent_of(design))
  at_rest = lay_out(design, Grip(camera, extent, whirl, 1), Air {})
  whirl.flick()
  whirl.advance(rng.float())
  for i, whirling in lay_out(design, Grip(camera, extent, whirl, 1), Air {}) {
    expect at_rest[i].scale <= at_rest[i].zoom <= 1.5 * at_rest[i].scale

    // A change of zoom would have every picture painted again.
    expect whirling.scale <= whirling.zoom and whirling.zoom == at_rest[i].zoom
  }
}
