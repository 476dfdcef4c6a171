// A design is the feathers on the table, from the bottom of the pile to the top.
import ./feather { Feather }

// The feathers are frozen so that copies of a design can share them.
pub data Design { feathers: List<Frozen<Feather>> = [] }

pub fn Design.next_id(self) -> Int { (@feathers.map(feather => feather.id).max() else 0) + 1 }

pub fn Design.add(edit self, take feather: Feather) { @feathers.push(Frozen.of(feather)) }

pub fn Design.barb_count(self) -> Int { @feathers.sum(feather => feather.barb_count()) }
