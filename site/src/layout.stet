// Where each feather's picture goes: on the table, in the fan, or on its way between them.
import math { pi }
import ./blend { mix, ramp }
import ./camera { Camera }
import ./design { Design }
import ./fan { Extent, Rib, ribs_of }
import ./feather { Feather }
import ./point { Point, turn_between }
import ./pose { Air }
import ./whirl { Whirl }

// Where the fan's handle is. `gathered` is 0 while the feathers lie on the table, and 1 in the fan.
// A whirl changes `scale`, and `upright_scale` is what that comes back to.
pub data Grip { pivot: Point, angle: F64, scale: F64, upright_scale: F64, gathered: F64 }

// `covered` is how many pixels of the canvas the fan keeps clear of, at the right and at the foot.
pub fn Grip.new(
  camera: Camera,
  fan: Extent,
  whirl: Whirl,
  gathered: F64,
  covered: Point = Point {},
) -> Grip {
  room = (camera.size - covered) / camera.scale
  middle = covered / (-2.0 * camera.scale)
  upright_scale = min(room.x / (2.0 * fan.radius), room.y / (fan.above + fan.below))
  whirling_scale = min(room.x, 1.12 * room.y) / (2.0 * fan.radius)
  Grip {
    pivot: middle + Point { y: (fan.above - fan.below) / 2 * upright_scale * (1.0 - whirl.lift) },
    angle: turn_between(0, whirl.angle),
    scale: mix(upright_scale, whirling_scale, whirl.lift),
    upright_scale,
    gathered: ramp(0, 1, gathered),
  }
}

// A feather is drawn with its base `at` a point and its axis along `heading`. `flip` scales it
// across that axis, and is -1 once it has turned over. `zoom` is the scale to paint its picture
// for.
pub data Placement {
  feather: Frozen<Feather>,
  at: Point,
  heading: F64,
  scale: F64 = 1.0,
  flip: F64 = 1.0,
  zoom: F64 = 1.0,
  is_mirrored: Bool = false,
}

// The placements from back to front.
pub fn lay_out(design: Design, grip: Grip, air: Air) -> List<Placement> {
  if grip.gathered == 0.0 { return design.feathers.map(feather => on_table(feather, 1)) }
  ribs = ribs_of(design).map(rib => in_fan(rib, grip, air))
  if grip.gathered == 1.0 { return ribs }

  // A feather that's aside shrinks away where it lies.
  aside = design.feathers_in(:aside).map(feather => on_table(feather, 1.0 - grip.gathered))
  aside + ribs
}

fn on_table(feather: Frozen<Feather>, scale: F64) -> Placement {
  Placement { feather, at: feather.shaft.base, heading: feather.shaft.reach().angle(), scale }
}

fn in_fan(rib: Rib, grip: Grip, air: Air) -> Placement {
  base = rib.feather.shaft.base
  axis = rib.feather.shaft.reach().angle()

  // Copies of a feather share one picture, so each rib also trembles in its own time.
  tremble = 0.045 * air.flutter * (15.0 * air.seconds + 5.0 * rib.angle).sin()
  turn = turn_between(axis, rib.angle - pi / 2) + grip.angle + tremble
  Placement {
    feather: rib.feather,
    at: base + (grip.pivot - base) * grip.gathered,
    heading: axis + turn * grip.gathered,
    scale: mix(1.0, rib.scale * grip.scale, grip.gathered),
    flip: if rib.is_mirrored { mix(1.0, -1.0, grip.gathered) } else { 1.0 },
    // Turning a picture blurs it, so it's painted a little larger than it's shown.
    zoom: 1.2 * rib.scale * grip.upright_scale,
    is_mirrored: rib.is_mirrored,
  }
}
