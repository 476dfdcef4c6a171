// What a fingertip and a needle do to the barbs that they touch.
import ./feather { Feather, on_shaft }
import ./point { Point }
import ./pose { Barb, Curve, resting_pose }

const finger_radius = 26.0
const needle_radius = 10.0

// A stroke that runs less than this much with or against the shaft is across it, and does nothing.
const least_alignment = 0.25

type Grain = toward_tip | backward | across

// Strokes the feather with a fingertip. Toward the tip mends it, and backward ruffles it.
pub fn preen(edit feather: Feather, from: Point, to: Point) {
  // Preening never changes the number of barbs, nor where any of them grows.
  claim feather.barb_count() == old feather.barb_count()
  claim feather.left.roots == old feather.left.roots
  claim feather.right.roots == old feather.right.roots

  for barb in barbs_under(feather, from, to, finger_radius) {
    match grain_at(feather, barb, to - from) {
      :toward_tip => feather.vane(barb.side).mend(barb.number)
      :backward => feather.vane(barb.side).ruffle(barb.number)
      :across => {}
    }
  }
}

// On a curled feather the way to the tip differs from barb to barb.
fn grain_at(feather: Feather, barb: Barb, step: Point) -> Grain {
  forward = step.dot(Point.toward(feather.shaft.heading_at(on_shaft(barb.place))))
  if forward.abs() <= least_alignment * step.length() { return :across }
  if forward > 0.0 { :toward_tip } else { :backward }
}

// Opens a gap with a needle, unless there's one within a few barbs already.
pub fn split_at(edit feather: Feather, point: Point) {
  claim feather.left.roots == old feather.left.roots
  claim feather.right.roots == old feather.right.roots

  touched = barbs_under(feather, point, point, needle_radius)
  barb = touched.min_by(it => distance_between(it.curve, point, point).ordered_bits()) else return
  edit vane = feather.vane(barb.side)
  nearby = [0, -1, 1, -2, 2, -3]
    .map(offset => barb.number + offset)
    .filter(joint => 0 <= joint < vane.joints.size)
  if nearby.any(joint => vane.joints[joint] == :gap) { return }
  if nearby.first_where(joint => vane.joints[joint] == :hooked) is some(hook) { vane.split(hook) }
}

// Whether the point is on the feather's shaft or one of its barbs.
pub fn is_on(feather: Feather, point: Point) -> Bool {
  is_near_shaft(feather, point, point, 1.5 * needle_radius)
    or not barbs_under(feather, point, point, needle_radius).is_empty()
}

fn is_near_shaft(feather: Feather, from: Point, to: Point, radius: F64) -> Bool {
  feather.shaft.spine().points.any(point => point.distance_to_segment(from, to) <= radius)
}

fn barbs_under(feather: Feather, from: Point, to: Point, radius: F64) -> List<Barb> {
  // Posing every barb takes a while, so first rule out a feather that's far away.
  if not is_near_shaft(feather, from, to, radius + 1.3 * feather.barb_length(:right, 0.55)) {
    return []
  }

  resting_pose(feather).barbs.filter(barb => distance_between(barb.curve, from, to) <= radius)
}

fn distance_between(curve: Curve, from: Point, to: Point) -> F64 {
  var nearest = F64.infinity()
  for i in 0..=12 {
    nearest = min(nearest, curve.at(F64(i) / 12).distance_to_segment(from, to))
  }

  nearest
}
