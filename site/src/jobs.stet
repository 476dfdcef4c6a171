// What each tool may do to the table in the course of a whole gesture. These are only for proofs.
import ./design { Design }
import ./dye { Dye }
import ./feather { Feather, Side }

// Draw adds one feather at most, on top of the others and with an id of its own. It's never a
// mere speck.
pub spec fn has_drawn(before: Design, after: Design, id: Int) -> Bool {
  not before.is_full()
    and not before.has(id)
    and after.feathers.size == before.feathers.size + if after.has(id) { 1 } else { 0 }
    and every i, was in before.feathers { identical(after.feathers[i].value, was.value) }
    and every feather in after.feathers { feather.id != id or feather.shaft.length >= 35.0 }
}

// Preen leaves every feather its place, its shaft, its barbs and its down.
pub spec fn has_preened(before: Design, after: Design) -> Bool {
  after.feathers.size == before.feathers.size and every i, was in before.feathers {
    feather = after.feathers[i].value
    feather.has_only_vanes_changed(was.value)
      and every side: Side { feather.vane(side).has_barbs_of(was.vane(side)) }
  }
}

// Split only opens hooks.
pub spec fn has_split(before: Design, after: Design) -> Bool {
  after.feathers.size == before.feathers.size and every i, was in before.feathers {
    feather = after.feathers[i].value
    feather.has_only_vanes_changed(was.value)
      and every side: Side { feather.vane(side).has_only_opened_since(was.vane(side)) }
  }
}

// Bend only changes the feather that's held. That keeps its base and its length, and isn't
// shredded.
pub spec fn has_bent(before: Design, after: Design, held: Int?) -> Bool {
  after.feathers.size == before.feathers.size and every i, was in before.feathers {
    feather = after.feathers[i].value
    if held == was.id { is_bent_from(feather, was.value) } else { identical(feather, was.value) }
  }
}

// A drag is many bends, which together shred no more than one does.
pub proof fn bends_add_up(first: Design, second: Design, third: Design, held: Int?) {
  require has_bent(first, second, held) and has_bent(second, third, held)
  claim has_bent(first, third, held)
}

spec fn is_bent_from(feather: Feather, was: Feather) -> Bool {
  identical(feather, Feather {
    ..was,
    shaft: feather.shaft,
    left: feather.left,
    right: feather.right,
  })
    and identical(feather.shaft.base, was.shaft.base)
    and identical(feather.shaft.length, was.shaft.length)
    and every side: Side { feather.vane(side).is_unshredded_since(was.vane(side)) }
}

// Move only changes where the feather that's held lies, and its place in the pile.
pub spec fn has_moved(before: Design, after: Design, held: Int?) -> Bool {
  id = held else return identical(after, before)
  identical(after.others(id), before.others(id))
    and after.has(id)
    and every feather in after.feathers {
      every was in before.feathers {
        if feather.id == id and was.id == id { is_moved_from(feather.value, was.value) }
      }
    }
}

spec fn is_moved_from(feather: Feather, was: Feather) -> Bool {
  identical(feather, Feather { ..was, shaft: feather.shaft })
    and identical(feather.shaft.length, was.shaft.length)
    and identical(feather.shaft.headings, was.shaft.headings)
}

// Copy adds one feather at most, on top, which has the vanes of the one that's held.
pub spec fn has_copied(before: Design, after: Design, held: Frozen<Feather>?, dye: Dye) -> Bool {
  original = held else return identical(after, before)
  if identical(after, before) { return true }
  count = before.feathers.size
  after.feathers.size == count + 1
    and identical(after.feathers[..count], before.feathers[..])
    and after.feathers[count].dye == dye
    and identical(after.feathers[count].left, original.left)
    and identical(after.feathers[count].right, original.right)
}

// Pluck takes away the feather that's held, and no other.
pub spec fn has_plucked(before: Design, after: Design, held: Int?) -> Bool {
  id = held else return identical(after, before)
  identical(after.feathers[..], before.others(id))
}
