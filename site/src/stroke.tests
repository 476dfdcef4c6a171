test "a stroke has to be 70 units long, and stops at 1,200" {
  var stroke = Stroke(Point {}, 0, 1)
  stroke.extend(Point { x: 69 }, 10)
  expect not stroke.is_long_enough()
  stroke.extend(Point { x: 5000 }, 20)
  stroke.extend(Point { y: 5000 }, 30)
  expect stroke.is_long_enough()
  expect stroke.path().map(point => point.x.round()) == [0.0, 69.0, 1200.0]
}
