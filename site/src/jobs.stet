// What each tool may do to the table in the course of a whole gesture. These are only for proofs.
import ./design { Design }
import ./dye { Dye }
import ./feather { Feather, Side }
import ./point { Point }

// Draw adds one feather at most, on top of the others and with an id of its own. It's never a
// mere speck.
pub spec fn has_drawn(before: Design, after: Design, id: Int) -> Bool {
  not before.is_full()
    and not before.has(id)
    and after.feathers.size == before.feathers.size + if after.has(id) { 1 } else { 0 }
    and every i, was in before.feathers { identical(after.feathers[i].value, was.value) }
    and every feather in after.feathers { feather.id != id or feather.shaft.length >= 35.0 }
}

// Preen leaves every feather its place, its shaft, its barbs and its down.
pub spec fn has_preened(before: Design, after: Design) -> Bool {
  after.feathers.size == before.feathers.size and every i, was in before.feathers {
    feather = after.feathers[i].value
    feather.has_only_vanes_changed(was.value)
      and every side: Side { feather.vane(side).has_barbs_of(was.vane(side)) }
  }
}

// Split only opens hooks.
pub spec fn has_split(before: Design, after: Design) -> Bool {
  after.feathers.size == before.feathers.size and every i, was in before.feathers {
    feather = after.feathers[i].value
    feather.has_only_vanes_changed(was.value)
      and every side: Side { feather.vane(side).has_only_opened_since(was.vane(side)) }
  }
}

// Bend only changes the feather that's held. That keeps its base and its length, and isn't
// shredded.
pub spec fn has_bent(before: Design, after: Design, held: Int?) -> Bool {
  after.feathers.size == before.feathers.size and every i, was in before.feathers {
    feather = after.feathers[i].value
    if held == was.id { is_bent_from(feather, was.value) } else { identical(feather, was.value) }
  }
}

// A drag is many bends, which together shred no more than one does.
pub proof fn bends_add_up(first: Design, second: Design, third: Design, held: Int?) {
  require has_bent(first, second, held) and has_bent(second, third, held)
  claim has_bent(first, third, held)
}

spec fn is_bent_from(feather: Feather, was: Feather) -> Bool {
  identical(feather, Feather {
    ..was,
    shaft: feather.shaft,
    left: feather.left,
    right: feather.right,
  })
    and identical(feather.shaft.base, was.shaft.base)
    and identical(feather.shaft.length, was.shaft.length)
    and every side: Side { feather.vane(side).is_unshredded_since(was.vane(side)) }
}

// Move only changes where the feather that's held lies, and its place in the pile.
pub spec fn has_moved(before: Design, after: Design, held: Int?) -> Bool {
  id = held else return identical(after, before)
  identical(after.others(id), before.others(id))
    and after.has(id)
    and every feather in after.feathers {
      every was in before.feathers {
        if feather.id == id and was.id == id { is_moved_from(feather.value, was.value) }
      }
    }
}

spec fn is_moved_from(feather: Feather, was: Feather) -> Bool {
  identical(feather, Feather { ..was, shaft: feather.shaft })
    and identical(feather.shaft.length, was.shaft.length)
    and identical(feather.shaft.headings, was.shaft.headings)
}

// Copy adds one copy of the feather that's held, on top, and changes none that was there. It only
// adds nothing on a full table, or where the copy would lie further out than a design may reach.
pub spec fn has_copied(before: Design, after: Design, held: Frozen<Feather>?, dye: Dye) -> Bool {
  original = held else return identical(after, before)
  count = before.feathers.size
  base = Point { ..original.shaft.base, x: original.shaft.base.x + 40.0 }
  if count == 24 or not (base.length() < 10_000_000.0) { return identical(after, before) }
  after.feathers.size == count + 1
    and identical(after.feathers[..count], before.feathers[..])
    and is_copied_from(after.feathers[count].value, original.value, dye, base)
    and match (after.by_hand, before.by_hand) {
      (none, none) => true
      (some(now), some(was)) => now.is_inserted_after(was, after.feathers[count].id, original.id)
      else => false
    }
}

// The vanes hold all of a feather's barbs, clumps, gaps and ruffles.
spec fn is_copied_from(feather: Feather, original: Feather, dye: Dye, base: Point) -> Bool {
  identical(feather, Feather { ..original, id: feather.id, dye, shaft: feather.shaft })
    and identical(feather.shaft.base, base)
    and identical(feather.shaft.length, original.shaft.length)
    and identical(feather.shaft.headings, original.shaft.headings)
}

// Pluck takes away the feather that's held, and no other.
pub spec fn has_plucked(before: Design, after: Design, held: Int?) -> Bool {
  id = held else return identical(after, before)
  identical(after.feathers[..], before.others(id))
}
