// A feather, and how one grows along a shaft.
import json { Json }
import ./blend { mix, ramp, scatter }
import ./dye { Dye }
import ./shaft { Shaft }
import ./strain { grip }
import ./vane { Joint, Vane }

const barb_spacing = 2.6
const fewest_barbs_a_side = 100
const most_barbs_a_side = 280

// How far the edge of a vane can stretch, as a share of its length, before hooks give way.
const most_stretch = 0.45

// The sides are as seen from the base. `turn` is the way that a side's barbs turn from the shaft.
pub table Side | turn: F64 {
  left         | -1.0
  right        | 1.0
}

// Names one of a feather's barbs. Each side's are numbered from the base.
pub data BarbId { side: Side, number: Int }

// This is 0 for a stiff quill, and 1 for an ostrich plume.
pub type Softness = F64 where 0.0 <= it <= 1.0

pub table Kind | label: Str {
  quill        | "Sleek quill"
  soft         | "Soft feather"
  plume        | "Ostrich plume"
}

// `id` also seeds all that's irregular about the feather.
pub data Feather { id: Int, dye: Dye, softness: Softness, shaft: Shaft, left: Vane, right: Vane }
pub Feather is Json

pub fn Feather.grow(id: Int, take shaft: Shaft, softness: Softness, dye: Dye = :swan) -> Feather {
  claim result.barb_count() >= 200
  claim result.id == id and result.dye == dye
  claim identical(result.shaft, shaft) and identical(result.softness, softness)

  // It grows with gaps where the shaft's bends strain it most, but isn't shredded or ruffled.
  claim every side: Side { result.vane(side).is_grown_under(result.strains(side)) }
  claim every side: Side {
    vane = result.vane(side)
    not vane.is_ruffled.has(true)
      and every i, joint in vane.joints { joint != :gap or vane.is_alone(i) }
  }

  count = (shaft.length / barb_spacing).to_int_clamped(fewest_barbs_a_side, most_barbs_a_side)
  left = grow_vane(seed_for(id, :left), count, softness)
  right = grow_vane(seed_for(id, :right), count, softness)
  var feather = Feather { id, dye, softness, shaft, left, right }
  feather.open_gaps()
  feather
}

pub fn seed_for(id: Int, side: Side) -> Int { id * 20 + Int(side) * 10 }

fn grow_vane(seed: Int, count: Int, softness: F64) -> Vane {
  claim result.barb_count() == max(count, 1)
  claim not result.joints.has(:gap) and not result.is_ruffled.has(true)

  var vane = Vane()
  for barb in 1..count {
    distance = (100.0 + 14.0 * scatter(seed, barb)).to_int_clamped(1, 200)
    chance = 0.7 * downiness(softness, F64(barb) / F64(count))
    joint: Joint = if scatter(seed + 1, barb).abs() < chance { :loose } else { :hooked }
    vane.sprout(distance, joint)
  }

  vane
}

// Every feather is downy at its base. The softer it is, the further up the down reaches.
pub fn downiness(softness: F64, place: F64) -> F64 {
  ramp(mix(0.1, 1.3, softness), mix(0.03, 1.0, softness * softness), place)
}

pub fn Feather.vane(self, side: Side) -> edit Vane {
  if side == :left { @left } else { @right }
}

pub spec fn Feather.has_only_vanes_changed(self, before: Feather) -> Bool {
  identical(self, Feather { ..before, left: @left, right: @right })
}

pub fn Feather.kind(self) -> Kind {
  if @softness < 0.25 { :quill } else if @softness < 0.75 { :soft } else { :plume }
}

pub fn Feather.barb_count(self) -> Int { @left.barb_count() + @right.barb_count() }
pub fn Feather.clump_count(self) -> Int { @left.clumps().size + @right.clumps().size }
pub fn Feather.gap_count(self) -> Int { @left.gap_count() + @right.gap_count() }

// How far up its vane a barb grows, from 0 for the first to 1 for the last.
pub fn place_of(vane: Vane, barb: Int) -> F64 {
  first = F64(vane.roots[0])
  (F64(vane.roots[barb]) - first) / max(F64(vane.roots[vane.roots.size - 1]) - first, 1.0)
}

// Where a place in the vane is on the shaft, whose first stretch is bare.
pub fn on_shaft(place: F64) -> F64 { mix(0.14, 1.0, place) }

pub fn Feather.barb_length(self, side: Side, place: F64) -> F64 {
  // A flight feather has one vane narrower than the other.
  sleek_width = if side == :left { 0.8 } else { 1.05 }
  longest = min(0.26 * @shaft.length, 4.4 * @shaft.length.sqrt()) * mix(sleek_width, 1.6, @softness)
  from_base = mix(0.5, 1.0, ramp(0.0, mix(0.25, 0.5, @softness), place))
  toward_tip = mix(mix(0.3, 0.62, @softness), 1.0, ramp(1.08, 0.6, place))
  longest * from_base * toward_tip
}

// A bend fans out the barbs on its outside, and the longer they are, the further apart that pulls
// their tips. On the inside the strain is negative, since the barbs are pressed together.
fn Feather.strains(self, side: Side) -> List<Int> {
  vane = @vane(side)
  spacing = @shaft.length * (1.0 - on_shaft(0.0)) / F64(vane.barb_count())
  List.filled_by(vane.joints.size, joint => {
    (below, above) = (place_of(vane, joint), place_of(vane, joint + 1))
    turn = @shaft.heading_at(on_shaft(above)) - @shaft.heading_at(on_shaft(below))
    stretch = -side.turn * turn * @barb_length(side, below) / spacing
    (F64(grip) * stretch / most_stretch).to_int_clamped(-1_000_000, 1_000_000)
  })
}

// The gaps that this opens stay open when the feather is straightened, until they're preened.
pub fn Feather.bend(edit self, take bent: Shaft) {
  claim @left.roots == old @left.roots and @right.roots == old @right.roots
  claim identical(self, Feather { ..old self, shaft: bent, left: @left, right: @right })

  // Each vane takes the strains of its own side of the new shaft.
  claim every side: Side {
    @vane(side).is_strained_from((old self).vane(side), @strains(side))
  }

  claim every side: Side { @vane(side).is_unshredded_since((old self).vane(side)) }

  @shaft = bent
  @open_gaps()
}

fn Feather.open_gaps(edit self) {
  @left.bend(@left.slackened(@strains(:left)))
  @right.bend(@right.slackened(@strains(:right)))
}
