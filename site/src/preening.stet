// What a fingertip and a needle do to the barbs that they touch.
import ./feather { BarbId, Feather, Side, on_shaft }
import ./grain { Course, finger_radius }
import ./point { Point }
import ./pose { Barb, Curve, resting_pose }
import ./shaft { link_at }
import ./slip { Slip }

const needle_radius = 10.0

// Pieces this short lose nothing if one is across, since its neighbors reach the same barbs.
const longest_piece = 15.0

// Strokes the feather with a fingertip. Toward the tip mends it, and backward ruffles it, once
// that's more than a slip.
pub fn preen(edit feather: Feather, edit slip: Slip, from: Point, to: Point) {
  // Preening never changes the number of barbs, nor where any of them grows.
  claim feather.barb_count() == old feather.barb_count()
  claim feather.left.roots == old feather.left.roots
  claim feather.right.roots == old feather.right.roots
  claim is_preened_from(feather, old feather, old slip, from, to)
  claim every barb, _ in slip.caught { is_reached(old feather, old slip, barb, from, to) }

  barbs = barbs_under(feather, from, to, finger_radius)
  prove every barb in barbs { is_touched(old feather, barb.id(), from, to) }
  spine = feather.shaft.spine()
  for (start, end) in pieces_of(from, to, is_touching: not barbs.is_empty()) {
    invariant is_preened_from(feather, old feather, old slip, from, to)
    invariant every barb, _ in slip.caught { is_reached(old feather, old slip, barb, from, to) }

    course = Course(feather.shaft, spine, (start + end) / 2, to - from)
    for barb in barbs {
      if distance_between(barb.curve, start, end) <= finger_radius {
        rub_barb(edit feather, edit slip, barb, course)
      }
    }

    ruffle_caught(edit feather, edit slip, end, course)
  }
}

// A barb that's rubbed backward is only caught, since the finger may be slipping.
fn rub_barb(edit feather: Feather, edit slip: Slip, barb: Barb, course: Course) {
  along = on_shaft(barb.place)
  match course.grain_at(feather.shaft, along) {
    :toward_tip => feather.vane(barb.side).mend(barb.number)
    :backward => slip.catch_barb(barb.id(), link_at(along))
    :across => {}
  }
}

// Ruffles the barbs that are caught, once the finger has gone too far back for a slip.
fn ruffle_caught(edit feather: Feather, edit slip: Slip, finger: Point, course: Course) {
  for barb in slip.follow(finger, course.headings(feather.shaft)) {
    feather.vane(barb.side).ruffle(barb.number)
  }
}

// Whether a stroke has left alone the shaft, the down and every barb that it didn't reach. A joint
// may change if it reached the barb on either side.
pub spec fn is_preened_from(
  feather: Feather,
  before: Feather,
  slip: Slip,
  from: Point,
  to: Point,
) -> Bool {
  feather.has_only_vanes_changed(before) and every side: Side {
    (vane, was) = (feather.vane(side), before.vane(side))
    vane.has_barbs_of(was)
      and every number, is_ruffled in vane.is_ruffled {
        is_ruffled == was.is_ruffled[number]
          or is_reached(before, slip, BarbId { side, number }, from, to)
      }
      and every i, joint in vane.joints {
        joint == was.joints[i]
          or is_reached(before, slip, BarbId { side, number: i }, from, to)
          or is_reached(before, slip, BarbId { side, number: i + 1 }, from, to)
      }
  }
}

// Whether this step touches a barb, or an earlier one has caught it.
spec fn is_reached(feather: Feather, slip: Slip, barb: BarbId, from: Point, to: Point) -> Bool {
  slip.caught.has(barb) or is_touched(feather, barb, from, to)
}

// Whether a barb, as it lies at rest, comes within 26 of the finger's line.
spec fn is_touched(feather: Feather, barb: BarbId, from: Point, to: Point) -> Bool {
  any posed in resting_pose(feather).barbs {
    posed.side == barb.side
      and posed.number == barb.number
      and distance_between(posed.curve, from, to) <= 26.0
  }
}

// A quick hand can pass over several stretches of shaft in one step, so it's taken in short pieces.
// A step that touches no barb only moves the slip on, so it's taken whole. Cutting those up too
// makes a long leap over a full table twice as slow.
fn pieces_of(from: Point, to: Point, is_touching: Bool) -> List<(Point, Point)> {
  if not is_touching { return [(from, to)] }
  count = 1 + (from.distance_to(to) / longest_piece).to_int_clamped()
  piece = (to - from) / F64(count)
  List.filled_by(count, i => (from + piece * F64(i), from + piece * F64(i + 1)))
}

// Opens a gap with a needle, unless there's one within a few barbs already.
pub fn split_at(edit feather: Feather, point: Point) {
  claim feather.left.roots == old feather.left.roots
  claim feather.right.roots == old feather.right.roots
  claim is_split_from(feather, old feather)

  touched = barbs_under(feather, point, point, needle_radius)
  barb = touched.min_by(it => distance_between(it.curve, point, point).ordered_bits()) else return
  edit vane = feather.vane(barb.side)
  nearby = [0, -1, 1, -2, 2, -3]
    .map(offset => barb.number + offset)
    .filter(joint => 0 <= joint < vane.joints.size)
  if nearby.any(joint => vane.joints[joint] == :gap) { return }
  if nearby.first_where(joint => vane.joints[joint] == :hooked) is some(hook) { vane.split(hook) }
}

// Whether all that has happened to the feather is that one hook, at most, has opened.
pub spec fn is_split_from(feather: Feather, before: Feather) -> Bool {
  feather.has_only_vanes_changed(before)
    and (feather.left == before.left or feather.right == before.right)
    and every side: Side { feather.vane(side).is_split_from(before.vane(side)) }
}

// Whether the point is on the feather's shaft or one of its barbs.
pub fn is_on(feather: Feather, point: Point) -> Bool {
  is_near_shaft(feather, point, point, 1.5 * needle_radius)
    or not barbs_under(feather, point, point, needle_radius).is_empty()
}

fn is_near_shaft(feather: Feather, from: Point, to: Point, radius: F64) -> Bool {
  feather.shaft.spine().points.any(point => point.distance_to_segment(from, to) <= radius)
}

fn barbs_under(feather: Feather, from: Point, to: Point, radius: F64) -> List<Barb> {
  // Posing every barb takes a while, so first rule out a feather that's far away.
  if not is_near_shaft(feather, from, to, radius + 1.3 * feather.barb_length(:right, 0.55)) {
    return []
  }

  resting_pose(feather).barbs.filter(barb => distance_between(barb.curve, from, to) <= radius)
}

fn distance_between(curve: Curve, from: Point, to: Point) -> F64 {
  var nearest = F64.infinity()
  for i in 0..=12 {
    nearest = min(nearest, curve.at(F64(i) / 12).distance_to_segment(from, to))
  }

  nearest
}
