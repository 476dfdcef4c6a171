import math { pi, tau }

test "a straight path makes a straight shaft, however unevenly it was sampled" {
  shaft = Shaft.through([Point {}, Point { y: 3 }, Point { y: 3 }, Point { y: 400 }])
  expect shaft.length.is_near(400, 0.01)
  expect shaft.heading_at(each(0.0, 0.5, 1.0)).is_near(pi / 2, 0.001)
  expect shaft.spine().at(0.25).distance_to(Point { y: 100 }) < 0.01
}

test "a shaft rounds off a corner, but begins and ends where the path does" {
  spine = Shaft.through([Point {}, Point { x: 200 }, Point { x: 200, y: 200 }]).spine()
  expect spine.at(0) == Point {}
  expect 5.0 < spine.at(0.5).distance_to(Point { x: 200 }) < 15.0
  expect spine.at(1).distance_to(Point { x: 200, y: 200 }) < 0.5
}

test "headings go on counting round a loop" {
  circle = List.filled_by(101, i => Point.toward(tau * F64(i) / 100) * 150)
  shaft = Shaft.through(circle)
  expect (shaft.heading_at(0.9) - shaft.heading_at(0.1)).is_near(0.8 * tau, 0.05)
}

test "a pulled shaft keeps its base and its length, and its tip follows the hand" {
  straight = Shaft.through([Point {}, Point { x: 400 }])
  target = Point { x: 350, y: each(120.0, -120.0) }
  pulled = straight.pulled(1, target)
  expect pulled.base == straight.base and pulled.length == straight.length
  expect pulled.spine().at(1).distance_to(target) < 25.0
}
