import random
import ./workbench { any_feather, between, eastward, tousled }

test "every barb is posed once, in order along the shaft, on its own side" {
  barbs = resting_pose(eastward(each(0.0, 0.5, 1.0))).barbs
  expect barbs.size == 400
  for i in 1..200 {
    expect barbs[i - 1].curve.root.x < barbs[i].curve.root.x
    expect barbs[199 + i].curve.root.x < barbs[200 + i].curve.root.x
  }

  expect barbs[100].curve.tip.y < -30.0 and barbs[300].curve.tip.y > 30.0
}

// Whether a walk up the shaft, which never turns back, comes to each of these points in turn.
fn is_passed_in_order(spine: Spine, roots: [Point]) -> Bool {
  var link = 0, walked = -1.0
  for root in roots {
    while root.distance_to_segment(spine.points[link], spine.points[link + 1]) > 1e-6
        or root.distance_to(spine.points[link]) <= walked {
      (link, walked) = (link + 1, -1.0)
      if link + 1 == spine.points.size { return false }
    }

    walked = root.distance_to(spine.points[link]) + 1e-6
  }

  true
}

test "barbs stay in order on a feather that's curled, ruffled, fluttering or growing" (seed: u32) {
  set_time_limit(2m)
  var rng = random.new(seed)
  feather = tousled(edit rng, any_feather(edit rng))
  air = Air {
    seconds: between(edit rng, 0, 1000),
    drift: rng.float(),
    flutter: rng.float(),
    lean: between(edit rng, -1.5, 1.5),
  }

  pose = pose_of(feather, postures_of(feather), air, min(between(edit rng, 0, 2), 1.0))
  for side in Side.all {
    roots = pose.barbs.filter(barb => barb.side == side).map(barb => barb.curve.root)
    expect roots.size == feather.vane(side).barb_count()
    expect is_passed_in_order(pose.spine, roots)
    expect not is_passed_in_order(pose.spine, roots.reversed())
    expect roots[roots.size - 1].distance_to(pose.spine.points[80]) < 1e-6
  }
}

test "ruffling one barb of any feather moves that barb, and none of the other vane" (seed: u32) {
  set_time_limit(2m)
  var rng = random.new(seed), feather = any_feather(edit rng)
  before = resting_pose(feather).barbs
  chosen = rng.below(before.size)
  feather.vane(before[chosen].side).ruffle(before[chosen].number)
  after = resting_pose(feather).barbs
  expect after[chosen].curve.tip != before[chosen].curve.tip
  for i, barb in after {
    expect barb.curve.root == before[i].curve.root
    if barb.side != before[chosen].side { expect barb == before[i] }
  }
}

test "a gap shows between the two barbs that it parts" {
  var feather = eastward(0)
  whole = resting_pose(feather).barbs
  feather.left.split(100)
  split = resting_pose(feather).barbs
  expect whole[100].curve.tip.distance_to(whole[101].curve.tip) < 5.0
  expect split[100].curve.tip.distance_to(split[101].curve.tip) > 15.0
  expect split[101].curve.tip.distance_to(split[102].curve.tip) < 5.0
  expect split[300] == whole[300]
}

fn tip_blown_aside(feather: Feather) -> F64 {
  pose_of(feather, postures_of(feather), Air { lean: 0.5 }, 1).spine.at(1).y
}

expect tip_blown_aside(eastward(1)) > 3.0 * tip_blown_aside(eastward(0)) > 0.0

test "a rush of air keeps the barbs moving, and loose ones the most" {
  travels = [0.0, 1.0].map(softness => {
    feather = eastward(softness)
    tips = [0.0, 0.1].map(seconds => {
      pose_of(feather, postures_of(feather), Air { seconds, flutter: 1 }, 1).barbs[100].curve.tip
    })

    tips[0].distance_to(tips[1])
  })

  expect travels[1] > travels[0] > 0.5
}
