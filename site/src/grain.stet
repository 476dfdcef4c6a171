// Which way a preening finger is going on a feather: toward the tip, backward or across.
import ./point { Point }
import ./shaft { Shaft, Spine }

pub const finger_radius = 26.0

// A stroke that runs less than this much with or against the shaft is across it, and does nothing.
const least_alignment = 0.25

// A finger strays and cuts corners, so it may be following any stretch of shaft that's this near.
const leeway = 15.0

pub type Grain = toward_tip | backward | across

// On a curled feather, barbs reach over to stretches of shaft that run another way. So a finger
// that follows the shaft has one grain for every barb, and `heading` is that of the nearest link.
// Where a barb grows only counts when the finger is out on the vane, with no shaft to follow.
pub type Course = on_shaft(grain: Grain, heading: F64) | on_vane(step: Point)

pub fn Course.new(shaft: Shaft, spine: Spine, finger: Point, step: Point) -> Course {
  followed = links_under(spine, finger).map(link => shaft.headings[link])
  nearest = followed.first() else return :on_vane(step)
  :on_shaft(grain_of(followed, step), nearest)
}

// The grain for a barb that grows this far along the shaft.
pub fn Course.grain_at(self, shaft: Shaft, along: F64) -> Grain {
  match self {
    :on_shaft(grain, _) => grain
    :on_vane(step) => grain_of([shaft.heading_at(along)], step)
  }
}

// The way to the tip for the barbs of each link. A slip is measured by these, so it has to go by
// the same stretch of shaft as the grain does.
pub fn Course.headings(self, shaft: Shaft) -> List<F64> {
  match self {
    :on_shaft(_, heading) => List.filled(shaft.headings.size, heading)
    :on_vane(_) => shaft.headings
  }
}

// The links of shaft that a finger may be following, nearest first, or none if it's off to one
// side. A stroke that runs on past an end is still following it.
fn links_under(spine: Spine, finger: Point) -> List<Int> {
  ends = spine.points
  distances = List.filled_by(ends.size - 1, i => finger.distance_to_segment(ends[i], ends[i + 1]))
  nearest = distances.min() else panic("a shaft has links")
  is_past_an_end = distances.first() == nearest or distances.last() == nearest
  if nearest > finger_radius and not is_past_an_end { return [] }
  List
    .filled_by(distances.size, link => link)
    .filter(link => distances[link] <= max(nearest, leeway))
    .sorted_by(link => distances[link].ordered_bits())
}

// A step that runs with one of these headings and against another counts as across.
fn grain_of(headings: [F64], step: Point) -> Grain {
  least = least_alignment * step.length()
  forward = headings.map(heading => step.dot(Point.toward(heading)))
  if forward.any(it => it > least) and forward.all(it => it >= 0.0) { return :toward_tip }
  if forward.any(it => it < -least) and forward.all(it => it <= 0.0) { return :backward }
  :across
}
