// Helpers for tests of the rules, which make feathers with the tools but without the page.
import math { pi }
import random { Rng }
import ./arrangement { Arrangement, Depth, Setting, places }
import ./design { Change, Design }
import ./feather { Feather, Side, Softness }
import ./gesture { Gesture, Tool }
import ./hand { at }
import ./point { Point }
import ./shaft { Shaft }

pub fn table_with(feather: Feather) -> Design {
  var design = Design()
  design.put(feather)
  design
}

// A straight feather that points east from the origin, so its left vane is above the shaft, where y
// is negative. At the usual length it has 200 barbs a side.
pub fn eastward(softness: Softness, length: F64 = 521.0) -> Feather {
  Feather.grow(1, Shaft.through([at(0, 0), at(length, 0)]), softness)
}

// Short straight feathers of 200 barbs each, whose ids count from 1.
pub fn design_of(softnesses: [F64]) -> Design {
  var design = Design()
  shaft = Shaft.through([Point {}, Point { x: 100 }])
  for softness in softnesses { design.put(Feather.grow(design.next_id(), shaft, softness)) }
  design
}

// The table after one stroke, at a pace in units a second.
pub fn stroked(
  design: Design,
  tool: Tool,
  line: [Point],
  pace: F64 = 1500.0,
  pixel: F64 = 1.0,
) -> Design {
  var gesture = Gesture(design, tool, :swan, line[0], 0, pixel), time = 0.0
  for i in 1..line.size {
    time += 1000.0 * line[i - 1].distance_to(line[i]) / pace
    gesture.extend(line[i], time)
  }

  gesture.design
}

pub fn drawn(line: [Point], pace: F64 = 1500.0) -> Feather {
  stroked(Design(), :draw, line, pace: pace).feathers[0].value
}

pub fn preened(feather: Feather, line: [Point], pixel: F64 = 1.0) -> Feather {
  stroked(table_with(feather), :preen, line, pixel: pixel).feathers[0].value
}

pub fn between(edit rng: Rng, low: F64, high: F64) -> F64 { low + (high - low) * rng.float() }

// The units that a pixel covers, from a large screen to a phone whose view has drawn far back.
pub fn any_pixel(edit rng: Rng) -> F64 { [0.4, 1.0, 2.8, 6.0][rng.below(4)] }

// Any point that's this near a spot, and often at the very limit.
pub fn any_point_near(edit rng: Rng, spot: Point, reach: F64) -> Point {
  spot + Point.toward(between(edit rng, -pi, pi)) * (reach * min(between(edit rng, 0, 2), 1.0))
}

// A feather of any kind and length, which may be curled by drawing, by bending or by both.
pub fn any_feather(edit rng: Rng) -> Feather {
  var design =
    stroked(Design(), :draw, any_line(edit rng), pace: [1500.0, 400.0, 150.0][rng.below(3)])
  for _ in 0..rng.below(3) {
    held = design.feathers[0].shaft.spine().at(rng.float())
    pull = Point.toward(between(edit rng, -pi, pi)) * between(edit rng, 0, 600)
    design = stroked(design, :bend, [held, held + pull])
  }

  design.feathers[0].value
}

// Any feather whose shaft leaves no doubt about the way to its tip.
pub fn any_curled_feather(edit rng: Rng) -> Feather {
  loop {
    feather = any_feather(edit rng)
    if not doubles_back(feather.shaft) { return feather }
  }
}

// Whether it comes back to within 40 of itself. Places with less than a half circle of that width
// between them may be that near anyway, so they only count if they point nearly opposite ways.
pub fn doubles_back(shaft: Shaft) -> Bool {
  points = shaft.spine().points
  for i, point in points {
    for j, earlier in points[..i] {
      (low, high) = (F64(j) / F64(points.size - 1), F64(i) / F64(points.size - 1))
      length = (high - low) * shaft.length
      turn = shaft.heading_at(high) - shaft.heading_at(low)
      if length > 20 * pi and point.distance_to(earlier) <= 40.0 { return true }
      if length <= 40.0 and turn.abs() > 0.75 * pi { return true }
    }
  }

  false
}

// Straight stretches with up to three bends between them, from sharp corners to wide sweeps.
pub fn any_line(edit rng: Rng) -> List<Point> {
  var line: List<Point> = [at(0, 0)], heading = between(edit rng, -pi, pi)
  for part in 0..=2 * rng.below(4) {
    length = between(edit rng, if part == 0 { 75.0 } else { 0.0 }, 300)
    turn = if part % 2 == 1 { between(edit rng, -4.5, 4.5) } else { 0.0 }
    for _ in 0..20 {
      heading += turn / 20
      line.push(line[line.size - 1] + Point.toward(heading) * (length / 20))
    }
  }

  line
}

// The feather with about half of its barbs ruffled, so that a stroke has some to mend and to harm.
pub fn tousled(edit rng: Rng, take feather: Feather) -> Feather {
  for side in Side.all {
    for barb in 0..feather.vane(side).barb_count() {
      if rng.below(2) == 0 { feather.vane(side).ruffle(barb) }
    }
  }

  feather
}

pub fn ids_by_place(arrangement: Arrangement) -> List<List<Int>> {
  places.map(place => copy arrangement.ids_in(place))
}

pub fn ruffled_count(feather: Feather) -> Int {
  (feather.left.is_ruffled + feather.right.is_ruffled).count(is_ruffled => is_ruffled)
}

pub fn is_smooth(feather: Feather) -> Bool {
  feather.gap_count() == 0 and ruffled_count(feather) == 0
}

// Whether it has the same barbs in the same order, and no gap or ruffled barb that the other lacks.
pub fn is_no_worse(feather: Feather, other: Feather) -> Bool {
  for side in Side.all {
    (vane, other_vane) = (feather.vane(side), other.vane(side))
    if vane.roots != other_vane.roots { return false }
    for i, joint in vane.joints {
      if joint == :gap and other_vane.joints[i] != :gap { return false }
    }

    for i, is_ruffled in vane.is_ruffled {
      if is_ruffled and not other_vane.is_ruffled[i] { return false }
    }
  }

  true
}

// A change to the arrangement. A setting often goes to an end of its range.
pub fn any_change(edit rng: Rng, design: Design) -> Change {
  (id, place) = (1 + rng.below(design.feathers.size + 1), places[rng.below(places.size)])
  depth = Depth.all[rng.below(3)]
  setting = [Setting.ribs(depth), :spread(depth), :length(depth), :fans][rng.below(4)]
  (least, most) = design.arrangement().range_of(setting)
  match rng.below(4) {
    0 => :send(id, place)
    1 => :move(id, place, rng.below(5))
    else => :set(setting, [least, most, least + rng.below(most - least + 1)][rng.below(3)])
  }
}
