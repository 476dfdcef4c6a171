// How each barb holds itself, given its clump and the gaps near it.
import ./blend { scatter }
import ./feather { Feather, Side, downiness, place_of, seed_for }
import ./vane { Vane }

// How far a barb beside a gap leans away from it, and how much of that it passes to its neighbor.
const gap_swing = 0.085
const gap_falloff = 0.8

// `swing` turns a barb toward the base at its root, and `curl` does so further out. Both are
// angles. `phase` sets its beat in a wind, and `looseness` is 0 for a stiff barb and 1 for down.
pub data Posture { swing: F64, curl: F64, phase: F64, looseness: F64 }
pub Posture is vector

// One for each barb of the left vane, and then for each of the right.
pub fn postures_of(feather: Feather) -> List<Posture> {
  vane_postures(feather, :left) + vane_postures(feather, :right)
}

fn vane_postures(feather: Feather, side: Side) -> List<Posture> {
  vane = feather.vane(side)
  seed = seed_for(feather.id, side)
  partings = swings_from_gaps(vane)
  var postures = List<Posture>()
  for clump in vane.clumps() {
    // Barbs that are hooked together stray together.
    stray = scatter(seed + 2, clump.start)
    twist = scatter(seed + 3, clump.start)
    for barb in clump.start..clump.end {
      down = downiness(feather.softness, place_of(vane, barb))
      ruffle = if vane.is_ruffled[barb] { 1.0 + down } else { 0.0 }
      fray = scatter(seed + 4, barb)
      postures.push(Posture {
        swing: partings[barb] * (1.0 + down) + down * 0.16 * stray + ruffle * (0.3 + 0.2 * stray),
        curl: partings[barb] + down * 0.45 * twist + ruffle * (0.35 + 0.5 * twist + 0.16 * fray),
        phase: 3.0 * twist,
        looseness: max(down, 0.2 * ruffle),
      })
    }
  }

  postures
}

// The barbs on each side of a gap lean away from it, which opens it into a wedge.
fn swings_from_gaps(vane: Vane) -> List<F64> {
  var swings = List.filled(vane.barb_count(), 0.0), push = 0.0
  for barb, joint in vane.joints {
    push = if joint == :gap { gap_swing } else { push * gap_falloff }
    swings[barb + 1] -= push
  }

  push = 0.0
  for barb, joint in reverse vane.joints {
    push = if joint == :gap { gap_swing } else { push * gap_falloff }
    swings[barb] += push
  }

  swings
}
