// A design is the feathers on the table, from the bottom of the pile to the top.
import json { Json }
import ./feather { Feather }
import ./point { Point }
import ./preening { is_on, is_preened_from, preen }

// More than this would crowd a fan, and slow the page down.
pub const most_feathers = 24

// The feathers are frozen so that copies of a design can share them.
pub data Design { feathers: List<Frozen<Feather>> = [] }
pub Design is Json

// Reads a saved design, which may have been damaged or written by hand.
pub fn Design.parse(text: Str) -> Design? {
  design = try json.try_decode<Design>(text)
  ids = Set.of(design.feathers.map(feather => feather.id))
  if ids.size != design.feathers.size or ids.size > most_feathers { return none }
  if design.feathers.all(feather => can_be_drawn(feather.value)) { design } else { none }
}

// These limits are far beyond anything that a hand can make.
fn can_be_drawn(feather: Feather) -> Bool {
  0 < feather.id < 1_000_000_000
    and 0.0 <= feather.shaft.length < 10_000.0
    and feather.shaft.base.length() < 10_000_000.0
    and feather.shaft.headings.all(heading => heading.abs() < 100_000.0)
}

pub fn Design.next_id(self) -> Int { (@feathers.map(feather => feather.id).max() else 0) + 1 }

pub fn Design.barb_count(self) -> Int { @feathers.sum(feather => feather.barb_count()) }

pub fn Design.is_full(self) -> Bool { @feathers.size >= most_feathers }

pub fn Design.find(self, id: Int) -> Frozen<Feather>? {
  @feathers.first_where(feather => feather.id == id)
}

// The uppermost feather at this point.
pub fn Design.feather_at(self, point: Point) -> Frozen<Feather>? {
  @feathers.last_where(feather => is_on(feather.value, point))
}

// Puts a feather in the place of the one that has its id, or else on top.
pub fn Design.put(edit self, take feather: Feather) {
  match @feathers.find_where(other => other.id == feather.id) {
    some(i) => @feathers[i] = Frozen.of(feather)
    none => @feathers.push(Frozen.of(feather))
  }
}

pub fn Design.remove(edit self, id: Int) { @feathers.retain(feather => feather.id != id) }

// Strokes every feather that's in the finger's way.
pub fn Design.preened(self, from: Point, to: Point) -> Design {
  claim result.barb_count() == @barb_count()
  claim result.feathers.size == @feathers.size
  claim every i, feather in result.feathers {
    is_preened_from(feather.value, @feathers[i].value, from, to)
  }

  var feathers = List<Frozen<Feather>>()
  for before in @feathers {
    var after = copy before.value
    preen(edit after, from, to)
    feathers.push(if after == before.value { before } else { Frozen.of(after) })
  }

  Design { feathers }
}
