// Where a feather's shaft and barbs are at one moment.
import ./blend { mix, ramp, scatter }
import ./bounds { Bounds }
import ./feather { BarbId, Feather, Side, on_shaft, place_of, seed_for }
import ./point { Point }
import ./posture { Posture, postures_of }
import ./shaft { Spine }

// A cubic Bézier curve.
pub data Curve { root: Point, inner: Point, outer: Point, tip: Point }

pub fn Curve.at(self, out: F64) -> Point {
  rest = 1.0 - out
  @root * (rest * rest * rest)
    + @inner * (3.0 * rest * rest * out)
    + @outer * (3.0 * rest * out * out)
    + @tip * (out * out * out)
}

pub data Barb { side: Side, number: Int, place: F64, looseness: F64, curve: Curve }

pub fn Barb.id(self) -> BarbId { BarbId { side: @side, number: @number } }

pub data Pose { spine: Spine, barbs: List<Barb> }

pub fn Pose.bounds(self) -> Bounds {
  var bounds = Bounds(@spine.at(0))
  for point in @spine.points { bounds.include(point) }
  for barb in @barbs {
    bounds.include(barb.curve.outer)
    bounds.include(barb.curve.tip)
  }

  bounds
}

// What the air is doing to a feather. `drift` is a slow breeze and `flutter` a rush, each from 0
// to 1. `lean` pushes the feather to its right, or to its left if it's negative.
pub data Air { seconds: F64 = 0.0, drift: F64 = 0.0, flutter: F64 = 0.0, lean: F64 = 0.0 }

pub fn resting_pose(feather: Feather) -> Pose {
  pose_of(feather, postures_of(feather), Air {}, 1.0)
}

// As `growth` goes from 0 to 1, the barbs unfurl from the base to the tip.
pub fn pose_of(feather: Feather, postures: [Posture], air: Air, growth: F64) -> Pose {
  // Whatever the air and the postures, each barb is posed once: the left vane's from base to tip,
  // and then the right's.
  claim result.barbs.size == feather.barb_count()
  claim every i, barb in result.barbs { is_barb(i, barb, feather, result.spine) }

  shaft = feather.shaft.turned_by(along => sway(feather, air, along))
  spine = shaft.spine()
  var barbs = List<Barb>()
  for side in Side.all {
    vane = feather.vane(side)
    for number in 0..vane.barb_count() {
      place = place_of(vane, number)
      posture = blown(postures[barbs.size], air, side, place)
      unfurled = ramp(0.0, 0.6, 1.2 * growth - 0.6 * place)
      unevenness =
        mix(0.012, 0.2, posture.looseness) * scatter(seed_for(feather.id, side) + 5, number)
      length = feather.barb_length(side, place) * (1.0 + unevenness) * unfurled
      turns = turns_of(posture, place) * (side.turn * mix(0.4, 1.0, unfurled))
      curve =
        curve_from(spine.at(on_shaft(place)), shaft.heading_at(on_shaft(place)), turns, length)
      barbs.push(Barb { side, number, place, looseness: posture.looseness, curve })
    }
  }

  Pose { spine, barbs }
}

// Whether it's this one of the feather's barbs, with its root at its own place on the shaft.
spec fn is_barb(i: Int, barb: Barb, feather: Feather, spine: Spine) -> Bool {
  lefts = feather.left.barb_count()
  (barb.side, barb.number) == if i < lefts { (Side.left, i) } else { (Side.right, i - lefts) }
    and 0 <= barb.number < feather.vane(barb.side).barb_count()
    and identical(barb.place, place_of(feather.vane(barb.side), barb.number))
    and identical(barb.curve.root, spine.at(on_shaft(barb.place)))
}

// How far the air turns the shaft. A plume gives much more than a quill.
fn sway(feather: Feather, air: Air, along: F64) -> F64 {
  beat = F64(feather.id) * 2.4
  drift = 0.07 * air.drift * (0.9 * air.seconds - 2.0 * along + beat).sin()
  flutter = 0.16 * air.flutter * (11.0 * air.seconds - 5.0 * along + beat).sin()
  mix(0.3, 1.0, feather.softness) * along * along * (1.9 * air.lean + drift + flutter)
}

fn blown(posture: Posture, air: Air, side: Side, place: F64) -> Posture {
  drift = air.drift * (1.4 * air.seconds - 7.0 * place + 0.5 * posture.phase + side.turn).sin()
  flutter = air.flutter * (19.0 * air.seconds - 16.0 * place + posture.phase).sin()
  give = mix(0.16, 1.0, posture.looseness)
  push = 0.09 * drift * posture.looseness + give * (0.2 * flutter + 0.45 * air.lean * side.turn)
  Posture { ..posture, swing: posture.swing + push, curl: posture.curl + 1.6 * push }
}

// The angles between the shaft and each third of a barb.
data Turns { first: F64, middle: F64, last: F64 }
Turns is vector

// A stiff barb sweeps toward the tip. A loose one reaches out, and then falls back.
fn turns_of(posture: Posture, place: F64) -> Turns {
  stiff = Turns { first: 0.95, middle: 0.68, last: 0.42 }
  loose = Turns { first: 0.55, middle: 1.0, last: 2.3 }

  // The two vanes close in to meet at the tip.
  spread = (1.0 - 0.2 * place) * (1.0 - place.pow(mix(14.0, 26.0, posture.looseness)))
  (stiff + (loose - stiff) * posture.looseness) * spread
    + Turns { first: 0.0, middle: 0.3, last: mix(1.0, 2.2, posture.looseness) } * posture.curl
    + posture.swing
}

fn curve_from(root: Point, heading: F64, turns: Turns, length: F64) -> Curve {
  inner = root + Point.toward(heading + turns.first) * (length * 0.33)
  outer = inner + Point.toward(heading + turns.middle) * (length * 0.39)
  Curve { root, inner, outer, tip: outer + Point.toward(heading + turns.last) * (length * 0.28) }
}
