// How a design is gathered into a fan. Each kind of feather makes a tier, with the plumes at the
// back, and a tier repeats its feathers in mirrored pairs until it's full.
import ./design { Design }
import ./feather { Feather, Kind, on_shaft }

const back_tier_length = 505.0
const fewest_pairs = 5

// The angle from upright to a tier's outermost ribs.
const spread = 1.3

// One copy of a feather in the fan. `angle` is from upright.
pub data Rib { feather: Frozen<Feather>, angle: F64, scale: F64, is_mirrored: Bool }

// The ribs from back to front.
pub fn ribs_of(design: Design) -> List<Rib> {
  var ribs = List<Rib>(), length = back_tier_length
  for kind in [Kind.plume, Kind.soft, Kind.quill] {
    feathers = design.feathers.filter(feather => feather.kind() == kind)
    if feathers.is_empty() { continue }
    ribs.append(tier_of(feathers, length))
    length *= 0.78
  }

  ribs
}

// The uppermost feather on the table takes the middle, and lies over its neighbors.
fn tier_of(feathers: [Frozen<Feather>], length: F64) -> List<Rib> {
  pairs = max(fewest_pairs, feathers.size - 1)
  var ribs = List<Rib>()
  for slot in reverse 0..=pairs {
    feather = feathers[feathers.size - 1 - slot % feathers.size]
    angle = spread * F64(slot) / F64(pairs)

    // A saved shaft may have no length at all.
    scale = length / max(feather.shaft.reach().length() + feather.barb_length(:right, 0.95), 1.0)

    // A curved feather is turned to droop away from the middle.
    curls_left = feather.shaft.heading_at(1) < feather.shaft.heading_at(0)
    ribs.push(Rib { feather, angle, scale, is_mirrored: curls_left })
    if slot > 0 {
      ribs.push(Rib { feather, angle: -angle, scale, is_mirrored: not curls_left })
    }
  }

  ribs
}

// How far a fan reaches from its pivot: at the most, upward and downward.
pub data Extent { radius: F64, above: F64, below: F64 }

// This holds the handle and any gently curved feathers, so most fans are shown at one size.
const least_extent = Extent { radius: 550, above: 535, below: 155 }

pub fn extent_of(design: Design) -> Extent {
  var extent = least_extent
  for rib in ribs_of(design) {
    shaft = rib.feather.shaft
    (spine, axis) = (shaft.spine(), shaft.reach().angle())
    for i in 0..=40 {
      place = F64(i) / 40
      root = (spine.at(on_shaft(place)) - shaft.base) * rib.scale
      turn = if rib.is_mirrored { axis - root.angle() } else { root.angle() - axis }
      height = root.length() * (rib.angle + turn).cos()

      // A barb may point any way, and an uneven one is up to a fifth longer than its neighbors.
      barb = 1.2 * rib.feather.barb_length(:right, place) * rib.scale
      extent.radius = max(extent.radius, root.length() + barb)
      extent.above = max(extent.above, barb + height)
      extent.below = max(extent.below, barb - height)
    }
  }

  extent
}
