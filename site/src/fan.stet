// How a design is gathered into a fan. A tier repeats its feathers in mirrored pairs until it's
// full.
import math { pi }
import ./arrangement { Depth, Tier }
import ./design { Design }
import ./feather { Feather, on_shaft }

const units_per_centimeter = 10.1

// One copy of a feather in the fan. `angle` is from upright, and `length` is in centimeters.
pub data Rib { feather: Frozen<Feather>, angle: F64, length: Int, scale: F64, is_mirrored: Bool }

// The ribs from back to front.
pub fn ribs_of(design: Design) -> List<Rib> {
  spec arranged = design.arrangement()

  // Each feather in a tier gets a rib, and none that's aside does.
  claim every depth: Depth {
    every id in arranged.tier(depth).ids {
      any rib in result { rib.feather.id == id }
    }
  }

  claim every rib in result { not arranged.ids_in(:aside).has(rib.feather.id) }

  // Every rib off the middle has its mirror image, and the tiers in use have all their ribs.
  claim every rib in result { has_mirror_image(rib, result) }
  claim result.size
    == ribs_wanted(arranged.tier(:back))
      + ribs_wanted(arranged.tier(:middle))
      + ribs_wanted(arranged.tier(:front))

  arrangement = design.arrangement()
  prove every id in arrangement.ids_in(:aside) {
    arrangement.count_of(id) == 1 and every depth: Depth { not arrangement.tier(depth).ids.has(id) }
  }

  ribs_in(arrangement.tier(:back), design)
    + ribs_in(arrangement.tier(:middle), design)
    + ribs_in(arrangement.tier(:front), design)
}

spec fn ribs_wanted(tier: Tier) -> Int {
  if tier.ids.is_empty() { 0 } else { tier.rib_count }
}

// An upright rib is its own.
spec fn has_mirror_image(rib: Rib, ribs: [Rib]) -> Bool {
  rib.angle == 0.0 or any other in ribs {
    identical(other, Rib { ..rib, angle: -rib.angle, is_mirrored: not rib.is_mirrored })
  }
}

// The first feather takes the middle rib or the innermost pair, and lies over its neighbors.
fn ribs_in(tier: Tier, design: Design) -> List<Rib> {
  claim every id in tier.ids {
    any rib in result { rib.feather.id == id }
  }

  claim every rib in result {
    tier.ids.has(rib.feather.id) and has_mirror_image(rib, result)
  }

  claim result.size == ribs_wanted(tier)

  var ribs = List<Rib>()
  if tier.ids.is_empty() { return ribs }
  slots = (tier.rib_count + 1) / 2
  for slot in reverse 0..slots {
    invariant every rib in ribs { has_mirror_image(rib, ribs) }
    invariant ribs.size == if slot == 0 { tier.rib_count } else { 2 * (slots - slot) }

    feather =
      design.find(tier.ids[slot % tier.ids.size]) else panic("a tier's feathers are on the table")
    half_gaps = 2 * slot + 1 - tier.rib_count % 2
    rib = rib_of(feather, tier, half_gaps)
    ribs.push(rib)
    if half_gaps > 0 { ribs.push(rib.mirrored()) }
  }

  ribs
}

// The rib that's this many halves of a gap to the right of upright.
fn rib_of(feather: Frozen<Feather>, tier: Tier, half_gaps: Int) -> Rib {
  claim identical(result.feather, feather) and (half_gaps != 0 or result.angle == 0.0)

  degrees = F64(tier.spread * half_gaps) / F64(2 * max(tier.rib_count - 1, 1))

  // A saved shaft may have no length at all.
  on_table = max(feather.shaft.reach().length() + feather.barb_length(:right, 0.95), 1.0)
  Rib {
    feather,
    angle: degrees * pi / 180,
    length: tier.length,
    scale: F64(tier.length) * units_per_centimeter / on_table,
    // A curved feather is turned to droop away from the middle.
    is_mirrored: feather.shaft.heading_at(1) < feather.shaft.heading_at(0),
  }
}

fn Rib.mirrored(self) -> Rib {
  Rib { ..self, angle: -@angle, is_mirrored: not @is_mirrored }
}

// How far a fan reaches from its pivot: at the most, upward and downward.
pub data Extent { radius: F64, above: F64, below: F64 }

// This holds the handle and any gently curved feathers, so most fans are shown at one size.
const least_extent = Extent { radius: 550, above: 535, below: 155 }

pub fn extent_of(design: Design) -> Extent {
  var extent = least_extent
  for rib in ribs_of(design) {
    shaft = rib.feather.shaft
    (spine, axis) = (shaft.spine(), shaft.reach().angle())
    for i in 0..=40 {
      place = F64(i) / 40
      root = (spine.at(on_shaft(place)) - shaft.base) * rib.scale
      turn = if rib.is_mirrored { axis - root.angle() } else { root.angle() - axis }
      height = root.length() * (rib.angle + turn).cos()

      // A barb may point any way, and an uneven one is up to a fifth longer than its neighbors.
      barb = 1.2 * rib.feather.barb_length(:right, place) * rib.scale
      extent.radius = max(extent.radius, root.length() + barb)
      extent.above = max(extent.above, barb + height)
      extent.below = max(extent.below, barb - height)
    }
  }

  extent
}
