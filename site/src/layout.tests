import ./samples { sample_design }

fn placements_at(gathered: F64) -> List<Placement> {
  design = sample_design()
  lay_out(design, Grip(Camera(Point { x: 1280, y: 640 }, design), Whirl(), gathered), Air {})
}

test "in the fan, every feather is at the pivot, and the outermost two mirror each other" {
  placements = placements_at(1)
  expect placements.all(placement => placement.at.distance_to(Point { y: 176 }) < 1.0)
  (right, left) = (placements[0], placements[1])
  expect right.flip == 1.0 and left.flip == -1.0
  expect right.heading.is_near(1.3 - pi / 2, 0.001) and left.heading.is_near(-1.3 - pi / 2, 0.001)
}

test "the feathers set off for the fan from where they lay" {
  for placement in placements_at(0.001) {
    expect placement.at.distance_to(placement.feather.shaft.base) < 0.1
    expect placement.scale.is_near(1, 0.001) and placement.flip.is_near(1, 0.001)
  }
}

test "a rush of air shakes the fan's ribs a little, each in its own time" {
  design = sample_design()
  grip = Grip(Camera(Point { x: 1280, y: 640 }, design), Whirl(), 1)
  (still, shaken) = (placements_at(1), lay_out(design, grip, Air { seconds: 1, flutter: 1 }))
  turns = List.filled_by(still.size, i => shaken[i].heading - still[i].heading)
  expect turns.all(turn => turn.abs() < 0.05)
  expect turns.any(turn => turn > 0.02) and turns.any(turn => turn < -0.02)
}
