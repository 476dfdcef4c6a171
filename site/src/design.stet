// A design is the feathers on the table, from the bottom of the pile to the top, and how they're
// arranged in the fan.
import json { Json }
import ./arrangement { Arrangement, Place, Setting, usual_depth }
import ./dye { Dye }
import ./feather { Feather }
import ./point { Point }
import ./preening { is_on, is_preened_from, preen }
import ./slip { Slip }

// More than this would crowd a fan, and slow the page down.
pub const most_feathers = 24

const id_limit = 1_000_000_000

// How far to the right of its original a copy lies.
const copy_offset = 40.0

// The feathers are frozen so that copies of a design can share them. `by_hand` is none while the
// fan is automatic.
pub type Design {
  pub readonly feathers: List<Frozen<Feather>> = [],
  pub readonly by_hand: Arrangement? = none,
}
  claim @feathers.size <= most_feathers
  // allow(slow-guard): the claim above has kept it to 24 feathers.
  claim every later in 0..@feathers.size {
    every earlier in 0..later { @feathers[earlier].id != @feathers[later].id }
  }
  // Whatever is on the table can be read back once it's saved.
  claim every feather in @feathers { can_be_drawn(feather.value) }
  // Every feather is in exactly one tier or aside.
  claim if @by_hand is some(arrangement) { arrangement.holds_just(@feathers) }

pub Design is Json { by_hand as "arrangement" }

pub fn Design.new() -> Design { Design {} }

// Reads a saved design, which may have been damaged or written by hand. Decoding refuses one that
// breaks a claim of its own, of a vane's or of its arrangement's.
pub fn Design.parse(text: Str) -> Design? { json.try_decode<Design>(text) }

// These limits are far beyond anything that a hand can make.
pub fn can_be_drawn(feather: Feather) -> Bool {
  0 < feather.id < id_limit
    and 0.0 <= feather.shaft.length < 10_000.0
    and feather.shaft.base.length() < 10_000_000.0
    and feather.shaft.headings.all(heading => heading.abs() < 100_000.0)
}

// The lowest id that's free.
pub fn Design.next_id(self) -> Int {
  claim 0 < result < id_limit and not @has(result)

  for id in 1..id_limit {
    if not @has(id) { return id }
  }

  panic("a table has fewer feathers than there are ids")
}

pub fn Design.has(self, id: Int) -> Bool { @feathers.any(feather => feather.id == id) }

// The feathers but for the one with this id, in their order.
pub spec fn Design.others(self, id: Int) -> [Frozen<Feather>] {
  @feathers.filter(feather => feather.id != id)
}

pub fn Design.barb_count(self) -> Int { @feathers.sum(feather => feather.barb_count()) }

pub fn Design.is_full(self) -> Bool { @feathers.size >= most_feathers }

pub fn Design.find(self, id: Int) -> Frozen<Feather>? {
  @feathers.first_where(feather => feather.id == id)
}

// The uppermost feather at this point.
pub fn Design.feather_at(self, point: Point) -> Frozen<Feather>? {
  @feathers.last_where(feather => is_on(feather.value, point))
}

// Puts a feather in the place of the one that has its id, or else on top, and last in its kind's
// tier.
pub fn Design.put(edit self, take feather: Feather) {
  proved require @has(feather.id) or not @is_full()
  require can_be_drawn(feather)
  claim @find(feather.id) is some(found) and identical(found.value, old feather)
  claim identical(@others(feather.id), (old self).others(feather.id))
  claim @feathers.size == old @feathers.size + if (old self).has(feather.id) { 0 } else { 1 }
  claim every i, was in old @feathers {
    identical(@feathers[i].value, if was.id == feather.id { old feather } else { was.value })
  }

  claim if (old self).has(feather.id) { identical(@by_hand, old @by_hand) }

  match @feathers.find_where(other => other.id == feather.id) {
    some(i) => @feathers[i] = Frozen.of(feather)
    none => {
      if edit @by_hand is some(arrangement) {
        arrangement.insert(feather.id, :tier(usual_depth(feather.kind())))
      }

      @feathers.push(Frozen.of(feather))
    }
  }
}

// Lays a feather that's already on the table on top of the others.
pub fn Design.put_on_top(edit self, take feather: Feather) {
  proved require @has(feather.id)
  require can_be_drawn(feather)
  claim @find(feather.id) is some(found) and identical(found.value, old feather)
  claim identical(@others(feather.id), (old self).others(feather.id))
  claim identical(@by_hand, old @by_hand)

  id = feather.id
  @feathers.retain(other => other.id != id)
  @feathers.push(Frozen.of(feather))
}

// Lays a copy of a feather on top, and right after it in an arrangement that was made by hand.
// Returns the copy's id, or none if the table is full or the copy would lie too far out.
pub fn Design.add_copy(edit self, original: Feather, dye: Dye) -> Int? {
  proved require @has(original.id)

  id = @next_id()
  var feather = Feather { ..original, id, dye }
  feather.shaft.base.x += copy_offset
  if @is_full() or not can_be_drawn(feather) { return none }
  if edit @by_hand is some(arrangement) { arrangement.insert_after(id, original.id) }
  @feathers.push(Frozen.of(feather))
  id
}

pub fn Design.remove(edit self, id: Int) {
  claim identical(@feathers[..], (old self).others(id))

  @feathers.retain(feather => feather.id != id)
  if edit @by_hand is some(arrangement) { arrangement.remove(id) }
  prove @feathers.size == old @feathers.size - Int((old self).has(id))
}

// Strokes every feather that's in the finger's way. `slips` has one for each feather.
pub fn Design.preened(self, edit slips: [Slip], from: Point, to: Point) -> Design {
  require slips.size == @feathers.size
  claim result.barb_count() == @barb_count()
  claim result.feathers.size == @feathers.size and identical(result.by_hand, @by_hand)
  claim every i, feather in result.feathers {
    is_preened_from(feather.value, @feathers[i].value, (old slips)[i], from, to)
  }

  var feathers = List<Frozen<Feather>>()
  for i, before in @feathers {
    var after = copy before.value
    preen(edit after, edit slips[i], from, to)
    feathers.push(if after == before.value { before } else { Frozen.of(after) })
  }

  Design { ..copy self, feathers }
}

pub fn Design.arrangement(self) -> Arrangement {
  claim result.holds_just(@feathers)
  claim if @by_hand is some(chosen) { identical(result, chosen) }

  @by_hand else Arrangement.automatic(@feathers)
}

pub fn Design.feathers_in(self, place: Place) -> List<Frozen<Feather>> {
  @arrangement().ids_in(place).map(id => @find(id) else panic("what's arranged is on the table"))
}

// `send` puts a feather last in a place, and `move` puts it after `index` others.
pub type Change =
  | send(id: Int, place: Place)
  | move(id: Int, place: Place, index: Size)
  | set(setting: Setting, value: Int)
  | automatic

// A change that isn't allowed, or that changes nothing, leaves an automatic fan automatic.
pub fn Design.arranged(self, change: Change) -> Design {
  claim identical(result.feathers, @feathers)

  var arrangement = @arrangement()
  match change {
    :send(id, place) => arrangement.move(id, place)
    :move(id, place, index) => arrangement.move(id, place, index: index)
    :set(setting, value) => _ = arrangement.set(setting, value)
    :automatic => return Design { ..self, by_hand: none }
  }

  if arrangement == @arrangement() { self } else { Design { ..self, by_hand: arrangement } }
}
