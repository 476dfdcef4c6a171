import ./shaft { Shaft }

// It points east from the origin, and has 200 barbs a side.
fn eastward(softness: F64) -> Feather {
  Feather.grow(1, Shaft.through([Point {}, Point { x: 521 }]), softness)
}

test "every barb is posed once, in order along the shaft, on its own side" {
  barbs = resting_pose(eastward(each(0.0, 0.5, 1.0))).barbs
  expect barbs.size == 400
  for i in 1..200 {
    expect barbs[i - 1].curve.root.x < barbs[i].curve.root.x
    expect barbs[199 + i].curve.root.x < barbs[200 + i].curve.root.x
  }

  expect barbs[100].curve.tip.y < -30.0 and barbs[300].curve.tip.y > 30.0
}

test "a gap shows between the two barbs that it parts" {
  var feather = eastward(0)
  whole = resting_pose(feather).barbs
  feather.left.split(100)
  split = resting_pose(feather).barbs
  expect whole[100].curve.tip.distance_to(whole[101].curve.tip) < 5.0
  expect split[100].curve.tip.distance_to(split[101].curve.tip) > 15.0
  expect split[101].curve.tip.distance_to(split[102].curve.tip) < 5.0
  expect split[300] == whole[300]
}

fn tip_blown_aside(feather: Feather) -> F64 {
  pose_of(feather, postures_of(feather), Air { lean: 0.5 }, 1).spine.at(1).y
}

expect tip_blown_aside(eastward(1)) > 3.0 * tip_blown_aside(eastward(0)) > 0.0

test "a rush of air keeps the barbs moving, and loose ones the most" {
  travels = [0.0, 1.0].map(softness => {
    feather = eastward(softness)
    tips = [0.0, 0.1].map(seconds => {
      pose_of(feather, postures_of(feather), Air { seconds, flutter: 1 }, 1).barbs[100].curve.tip
    })

    tips[0].distance_to(tips[1])
  })

  expect travels[1] > travels[0] > 0.5
}
