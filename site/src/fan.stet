// How a design is gathered into a fan. Each kind of feather makes a tier, with the plumes at the
// back, and a tier repeats its feathers in mirrored pairs until it's full.
import ./design { Design }
import ./feather { Feather, Kind }

const back_tier_length = 505.0
const fewest_pairs = 5

// The angle from upright to a tier's outermost ribs.
const spread = 1.3

// One copy of a feather in the fan. `angle` is from upright.
pub data Rib { feather: Frozen<Feather>, angle: F64, scale: F64, is_mirrored: Bool }

// The ribs from back to front.
pub fn ribs_of(design: Design) -> List<Rib> {
  var ribs = List<Rib>(), length = back_tier_length
  for kind in [Kind.plume, Kind.soft, Kind.quill] {
    feathers = design.feathers.filter(feather => feather.kind() == kind)
    if feathers.is_empty() { continue }
    ribs.append(tier_of(feathers, length))
    length *= 0.78
  }

  ribs
}

// The uppermost feather on the table takes the middle, and lies over its neighbors.
fn tier_of(feathers: [Frozen<Feather>], length: F64) -> List<Rib> {
  pairs = max(fewest_pairs, feathers.size - 1)
  var ribs = List<Rib>()
  for slot in reverse 0..=pairs {
    feather = feathers[feathers.size - 1 - slot % feathers.size]
    angle = spread * F64(slot) / F64(pairs)
    scale = length / (feather.shaft.reach().length() + feather.barb_length(:right, 0.95))

    // A curved feather is turned to droop away from the middle.
    curls_left = feather.shaft.heading_at(1) < feather.shaft.heading_at(0)
    ribs.push(Rib { feather, angle, scale, is_mirrored: curls_left })
    if slot > 0 {
      ribs.push(Rib { feather, angle: -angle, scale, is_mirrored: not curls_left })
    }
  }

  ribs
}
