// Which feathers are in each tier of the fan, in what order, and how each tier is set. A feather is
// known here only by its id.
import json { Json }
import ./feather { Feather, Kind }

const most_ribs = 47

// A tier of the most ribs has room for this many feathers.
const most_ids = 24

pub table Depth | label: Str {
  back          | "Back"
  middle        | "Middle"
  front         | "Front"
}

pub type Place = tier(Depth) | aside
pub const places: List<Place> = [:tier(:back), :tier(:middle), :tier(:front), :aside]

pub table usual_depth(kind: Kind) -> Depth {
  :plume => :back
  :soft  => :middle
  :quill => :front
}

// `spread` is in degrees, and `length` in centimeters. The first feather is the innermost.
pub type Tier {
  pub readonly ids: List<Int>,
  pub readonly rib_count: Int,
  pub readonly spread: Int,
  pub readonly length: Int,
}
  claim 1 <= @rib_count <= 47 and @rib_count >= 2 * @ids.size - 1
  claim 20 <= @spread <= 180 and 15 <= @length <= 90

pub Tier is Json

fn fewest_ribs(feather_count: Int) -> Int { max(2 * feather_count - 1, 1) }

pub type Arrangement {
  back: Tier,
  middle: Tier,
  front: Tier,
  aside: List<Int>,
  pub readonly fans: Int,
}
  claim 1 <= @fans <= 99

pub Arrangement is Json

// The feathers are given from the bottom of the pile to the top, and the uppermost comes first.
pub fn Arrangement.automatic(feathers: [Frozen<Feather>]) -> Arrangement {
  proved require feathers.size <= most_ids
  claim result.size() == feathers.size and result.fans == 1
  claim every id: Int {
    result.count_of(id) == feathers.count(feather => feather.id == id)
  }

  var plumes = List<Int>(), softs = List<Int>(), quills = List<Int>()
  for feather in feathers {
    match usual_depth(feather.kind()) {
      :back => plumes.insert(0, feather.id)
      :middle => softs.insert(0, feather.id)
      :front => quills.insert(0, feather.id)
    }
  }

  Arrangement {
    back: automatic_tier(plumes, 0),
    middle: automatic_tier(softs, min(plumes.size, 1)),
    front: automatic_tier(quills, min(plumes.size, 1) + min(softs.size, 1)),
    aside: [],
    fans: 1,
  }
}

fn automatic_tier(take ids: List<Int>, tiers_behind: Int) -> Tier {
  proved require ids.size <= most_ids

  length = if ids.is_empty() { 30 } else { [50, 39, 30][tiers_behind] }
  Tier { rib_count: max(11, fewest_ribs(ids.size)), ids, spread: 150, length }
}

pub fn Arrangement.tier(self, depth: Depth) -> edit Tier {
  match depth {
    :back => @back
    :middle => @middle
    :front => @front
  }
}

pub fn Arrangement.ids_in(self, place: Place) -> [Int] {
  match place {
    :tier(depth) => @tier(depth).ids
    :aside => @aside
  }
}

// How many feathers there are, with those that are aside.
pub fn Arrangement.size(self) -> Int {
  @back.ids.size + @middle.ids.size + @front.ids.size + @aside.size
}

// How many times a feather appears, in all four places.
pub fn Arrangement.count_of(self, id: Int) -> Int {
  @back.ids.count(it => it == id)
    + @middle.ids.count(it => it == id)
    + @front.ids.count(it => it == id)
    + @aside.count(it => it == id)
}

// Whether each of these feathers is in exactly one place, and nothing else is in any.
pub fn Arrangement.holds_just(self, feathers: [Frozen<Feather>]) -> Bool {
  claim result
    == (@size() == feathers.size and every id: Int {
      @count_of(id) == Int(feathers.any(feather => feather.id == id))
    })

  @size() == feathers.size
    and feathers.all(feather => @count_of(feather.id) == 1)
    and @all_ids().all(id => feathers.any(feather => feather.id == id))
}

fn Arrangement.all_ids(self) -> List<Int> {
  claim every id: Int { result.has(id) == (@count_of(id) > 0) }

  @back.ids + @middle.ids + @front.ids + @aside
}

// Puts a feather after `index` others in a place, or else last.
pub fn Arrangement.insert(edit self, id: Int, place: Place, index: Size = most_ids) {
  proved require @size() < most_ids
  claim every other: Int {
    @count_of(other) == (old self).count_of(other) + Int(other == id)
  }

  claim @size() == (old self).size() + 1
  claim every other: Place {
    was = (old self).ids_in(other)
    cut = min(index, was.size)
    @ids_in(other) == if other == place { was[..cut] + [id] + was[cut..] } else { was }
  }

  at = min(index, @ids_in(place).size)
  match place {
    :tier(depth) => {
      edit tier = @tier(depth)
      tier.rib_count = max(tier.rib_count, fewest_ribs(tier.ids.size + 1))
      tier.ids.insert(at, id)
    }
    :aside => @aside.insert(at, id)
  }
}

// Puts a feather right after another, wherever that one is.
pub fn Arrangement.insert_after(edit self, id: Int, earlier: Int) {
  proved require @size() < most_ids and @count_of(earlier) == 1
  claim @is_inserted_after(old self, id, earlier)

  place = places.first_where(it => @ids_in(it).has(earlier)) else panic("it's in one place")
  index = @ids_in(place).find(earlier) else panic("it's in this place")
  prove every other: Place { other == place or not @ids_in(other).has(earlier) }
  @insert(id, place, index: index + 1)
}

// Whether every place has the feathers that it had, in their order, with `id` right after
// `earlier`.
pub spec fn Arrangement.is_inserted_after(
  self,
  before: Arrangement,
  id: Int,
  earlier: Int,
) -> Bool {
  every place: Place {
    was = before.ids_in(place)
    match was.find(earlier) {
      some(i) => @ids_in(place) == was[..i + 1] + [id] + was[i + 1..]
      none => @ids_in(place) == was
    }
  }
}

pub fn Arrangement.remove(edit self, id: Int) {
  claim every other: Int {
    @count_of(other) == if other == id { 0 } else { (old self).count_of(other) }
  }

  claim @size() == (old self).size() - (old self).count_of(id)

  @back.ids.retain(other => other != id)
  @middle.ids.retain(other => other != id)
  @front.ids.retain(other => other != id)
  @aside.retain(other => other != id)
}

// Does nothing if there's no such feather.
pub fn Arrangement.move(edit self, id: Int, place: Place, index: Size = most_ids) {
  proved require @size() <= most_ids and @count_of(id) <= 1
  claim every other: Int { @count_of(other) == (old self).count_of(other) }
  claim @size() == (old self).size()

  // The ribs rise only as far as they must, and never fall.
  claim every depth: Depth {
    tier = @tier(depth)
    tier.rib_count == max((old self).tier(depth).rib_count, 2 * tier.ids.size - 1)
  }

  if @count_of(id) == 0 { return }
  @remove(id)
  @insert(id, place, index: index)
}

pub type Setting = ribs(Depth) | spread(Depth) | length(Depth) | fans

pub fn Arrangement.value_of(self, setting: Setting) -> Int {
  match setting {
    :ribs(depth) => @tier(depth).rib_count
    :spread(depth) => @tier(depth).spread
    :length(depth) => @tier(depth).length
    :fans => @fans
  }
}

// The least and the most that a setting may be.
pub fn Arrangement.range_of(self, setting: Setting) -> (Int, Int) {
  match setting {
    :ribs(depth) => (fewest_ribs(@tier(depth).ids.size), most_ribs)
    :spread(_) => (20, 180)
    :length(_) => (15, 90)
    :fans => (1, 99)
  }
}

// Returns false, and changes nothing, if the value is out of range.
pub fn Arrangement.set(edit self, setting: Setting, value: Int) -> Bool {
  claim result == match setting {
    :ribs(depth) => 1 <= value <= 47 and value >= 2 * @tier(depth).ids.size - 1
    :spread(_) => 20 <= value <= 180
    :length(_) => 15 <= value <= 90
    :fans => 1 <= value <= 99
  }

  claim every other: Setting {
    @value_of(other) == if result and other == setting { value } else { (old self).value_of(other) }
  }

  claim every place: Place { @ids_in(place) == (old self).ids_in(place) }

  (least, most) = @range_of(setting)
  if not (least <= value <= most) { return false }
  match setting {
    :ribs(depth) => @tier(depth).rib_count = value
    :spread(depth) => @tier(depth).spread = value
    :length(depth) => @tier(depth).length = value
    :fans => @fans = value
  }

  true
}
