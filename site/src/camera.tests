import ./feather { Feather }
import ./shaft { Shaft }

const phone = Point { x: 400, y: 600 }

expect Camera(phone, Design()).to_table(Point { x: -50, y: 400 }) == Point { x: -400, y: 200 }

test "a feather from a wider window is brought into the picture" {
  side = each(-1.0, 1.0)
  var design = Design()
  design.put(Feather.grow(1, Shaft.through([Point { x: 500 * side }, Point { x: 900 * side }]), 0))
  expect Camera(phone, Design()).misses_any(design)
  expect not Camera(phone, design).misses_any(design)
  expect 900.0 < Camera(phone, design).to_table(phone).x < 1000.0
}
