import ./point { Point }
import ./pose { resting_pose }
import ./shaft { Shaft }

test "the picture lags behind a change, and then matches it exactly" {
  var feather = Feather.grow(1, Shaft.through([Point {}, Point { x: 300 }]), 0)
  var motion = Motion(Frozen.of(feather))
  motion.advance(2)
  expect motion.is_settled() and motion.pose(Air {}) == resting_pose(feather)

  feather.left.split(50)
  motion.follow(Frozen.of(feather))
  motion.advance(0.1)
  expect not motion.is_settled() and motion.pose(Air {}) != resting_pose(feather)
  motion.advance(0.5)
  expect motion.is_settled() and motion.pose(Air {}) == resting_pose(feather)
}
