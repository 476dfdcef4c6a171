import math { pi }
import random
import ./feather { Feather }
import ./shaft { Shaft }
import ./workbench { any_feather, between, stroked, table_with }

const phone = Point { x: 400, y: 600 }

expect Camera(phone, Design()).to_table(Point { x: -50, y: 400 }) == Point { x: -400, y: 200 }

test "a feather from a wider window is brought into the picture" {
  side = each(-1.0, 1.0)
  var design = Design()
  design.put(Feather.grow(1, Shaft.through([Point { x: 500 * side }, Point { x: 900 * side }]), 0))
  expect Camera(phone, Design()).misses_any(design)
  expect not Camera(phone, design).misses_any(design)
  expect 900.0 < Camera(phone, design).to_table(phone).x < 1000.0
}

// Whether some barb shows, clear of the 14 pixels in which the canvas fades out.
fn shows_barbs(camera: Camera, feather: Feather) -> Bool {
  resting_pose(feather).barbs.any(barb => {
    pixel = barb.curve.at(0.5) * camera.scale
    pixel.x.abs() < camera.size.x / 2 - 14.0 and pixel.y.abs() < camera.size.y / 2 - 14.0
  })
}

test "wherever a feather is dragged, it shows or the camera draws back to it" (seed: u32) {
  set_time_limit(2m)
  var rng = random.new(seed)
  size = Point { x: between(edit rng, 600, 2000), y: between(edit rng, 480, 1000) }
  feather = any_feather(edit rng)
  camera = Camera(size, Design())
  for along in [0.0, rng.float(), 1.0] {
    hand = size / 2 + Point.toward(between(edit rng, -pi, pi)) * between(edit rng, 0, 2000)
    line = [feather.shaft.spine().at(along), camera.to_table(hand)]
    design = stroked(table_with(feather), :move, line)
    (moved, drawn_back) = (design.feathers[0].value, Camera(size, design))
    expect shows_barbs(camera, moved) or camera.misses_any(design)
    expect shows_barbs(drawn_back, moved) and not drawn_back.misses_any(design)
  }
}
