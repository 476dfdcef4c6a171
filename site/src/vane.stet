// A vane is the row of barbs along one side of a shaft. This file has the rules that it keeps, and
// knows nothing of where the barbs are drawn.
import json { Json }
import ./strain { breaking_hooks, grip, relief }

// What lies between two neighboring barbs. A gap is a hook that has come apart, and can be mended.
// Down grows no hooks, so a loose joint stays loose.
pub type Joint = hooked | gap | loose
pub Joint is Json

// A run of barbs that are hooked together, from `start` up to but not including `end`.
pub data Clump { start: Int, end: Int }

pub fn Clump.has(self, barb: Int) -> Bool { @start <= barb < @end }

// Barbs are numbered from the base of the feather, and `roots` says how far along the shaft each
// one grows. Joint n lies between barbs n and n + 1, so there's no way to hook any but neighbors.
pub type Vane {
  pub readonly roots: List<Int>,
  pub readonly joints: List<Joint>,
  pub readonly is_ruffled: List<Bool>,
}
  claim @joints.size == @roots.size - 1 and @is_ruffled.size == @roots.size
  claim every barb in 1..@roots.size { @roots[barb - 1] < @roots[barb] }

pub Vane is Json

// A vane of one barb, at the very base.
pub fn Vane.new() -> Vane { Vane { roots: [0], joints: [], is_ruffled: [false] } }

// Adds a barb `distance` beyond the last one.
pub fn Vane.sprout(edit self, distance: Int, joint: Joint) {
  require distance > 0
  claim @roots == old @roots + [old @roots[@roots.size - 1] + distance]
  claim @joints == old @joints + [joint] and @is_ruffled == old @is_ruffled + [false]

  @roots.push(@roots[@roots.size - 1] + distance)
  @joints.push(joint)
  @is_ruffled.push(false)
}

pub fn Vane.barb_count(self) -> Int { @roots.size }

pub fn Vane.gap_count(self) -> Int { @joints.count(joint => joint == :gap) }

pub fn Vane.clumps(self) -> List<Clump> {
  // Each barb belongs to exactly one clump.
  claim every barb in 0..@roots.size { result.count(clump => clump.has(barb)) == 1 }

  // The clumps follow each other along the shaft, and none is empty.
  claim every clump in result { 0 <= clump.start < clump.end <= @roots.size }
  claim every i in 1..result.size { result[i - 1].end == result[i].start }

  // A clump is hooked all the way through, and isn't hooked to the next.
  claim every clump in result {
    every joint in clump.start..clump.end - 1 { @joints[joint] == :hooked }
  }

  claim every clump in result {
    clump.end == @roots.size or @joints[clump.end - 1] != :hooked
  }

  var clumps = List<Clump>(), start = 0
  for barb, joint in @joints {
    invariant 0 <= start <= barb and start == (clumps.last()?.end else 0)

    // Each barb before `start` has its one clump, and those from there to here are hooked together.
    invariant every i in 0..@roots.size {
      clumps.count(clump => clump.has(i)) == if i < start { 1 } else { 0 }
    }

    invariant every i in start..barb { @joints[i] == :hooked }

    if joint != :hooked {
      clumps.push(Clump { start, end: barb + 1 })
      start = barb + 1
    }
  }

  clumps.push(Clump { start, end: @roots.size })
  clumps
}

// Pulls a joint apart, if it's hooked.
pub fn Vane.split(edit self, joint: Int) {
  require 0 <= joint < @joints.size
  claim @roots == old @roots and @is_ruffled == old @is_ruffled
  claim every i, was in old @joints {
    @joints[i] == if i == joint and was == :hooked { :gap } else { was }
  }

  if @joints[joint] == :hooked { @joints[joint] = :gap }
}

// Lays a barb flat, and closes any gap on either side of it.
pub fn Vane.mend(edit self, barb: Int) {
  require 0 <= barb < @roots.size
  claim @roots == old @roots
  claim every i, was in old @is_ruffled { @is_ruffled[i] == (was and i != barb) }
  claim every i, was in old @joints {
    @joints[i] == if barb - 1 <= i <= barb and was == :gap { :hooked } else { was }
  }

  @is_ruffled[barb] = false
  if barb > 0 and @joints[barb - 1] == :gap { @joints[barb - 1] = :hooked }
  if barb < @joints.size and @joints[barb] == :gap { @joints[barb] = :hooked }
}

// Stands a barb on end. Only some hooks give way, so a ruffled vane breaks into tufts.
pub fn Vane.ruffle(edit self, barb: Int) {
  require 0 <= barb < @roots.size
  claim @roots == old @roots
  claim every i, was in old @is_ruffled { @is_ruffled[i] == (was or i == barb) }
  claim every i, was in old @joints {
    @joints[i] == was or (i == barb and was == :hooked and @joints[i] == :gap)
  }

  @is_ruffled[barb] = true

  // Roots are unevenly spaced, so this picks about one hook in five, with no pattern to be seen.
  is_weak = @roots[barb] % 5 == 0
  if is_weak and barb < @joints.size { @split(barb) }
}

// What's left of the strain on each joint, since a gap slackens the hooks near it for as long as
// it's open. Otherwise a bend that creeps along the shaft would open one gap beside another.
pub fn Vane.slackened(self, strains: [Int]) -> List<Int> {
  require strains.size == @joints.size
  claim result.size == strains.size
  claim every i, strain in result {
    strain == if @has_gap_near(i) { 0 } else { strains[i] }
  }

  List.filled_by(strains.size, joint => {
    nearby = @joints[max(joint - relief, 0)..min(joint + relief + 1, @joints.size)]
    if nearby.has(:gap) { 0 } else { strains[joint] }
  })
}

pub spec fn Vane.has_gap_near(self, joint: Int) -> Bool {
  any near, other in @joints { other == :gap and (near - joint).abs() <= relief }
}

// Puts a strain on each joint, and opens gaps where that's greatest.
pub fn Vane.bend(edit self, strains: [Int]) {
  require strains.size == @joints.size
  claim @roots == old @roots and @is_ruffled == old @is_ruffled

  // All that a bend does is to open hooks that can't bear their strain.
  claim every i, was in old @joints {
    @joints[i] == was or (was == :hooked and @joints[i] == :gap and strains[i] > grip)
  }

  // If such a hook still holds, there's an opening nearby where the strain is at least as great.
  claim every i, joint in @joints {
    if joint == :hooked and strains[i] > grip {
      any near, other in @joints {
        other != :hooked and (near - i).abs() <= relief and strains[near] >= strains[i]
      }
    }
  }

  // It opens just the hooks that give way, so all that's claimed of those holds here too.
  claim every i, was in old @joints {
    if was == :hooked { (@joints[i] == :gap) == breaking_hooks(strains).has(i) }
  }

  for hook in breaking_hooks(strains) { @split(hook) }
}

// Whether the vane is what these strains make of `before`. A hook only opens if it can't bear its
// strain. If it can't and still holds, then a gap that was already open has slackened it, or
// there's an opening nearby where the strain is at least as great.
pub spec fn Vane.is_strained_from(self, before: Vane, strains: [Int]) -> Bool {
  @roots == before.roots and strains.size == @joints.size and every i, joint in @joints {
    was = before.joints[i]
    (joint == was or (was == :hooked and joint == :gap and strains[i] > grip))
      and (joint != :hooked or before.has_gap_near(i) or @can_hold(i, strains))
  }
}

// The same, of a vane that had no gaps before.
pub spec fn Vane.is_grown_under(self, strains: [Int]) -> Bool {
  strains.size == @joints.size and every i, joint in @joints {
    (joint != :gap or strains[i] > grip) and (joint != :hooked or @can_hold(i, strains))
  }
}

spec fn Vane.can_hold(self, hook: Int, strains: [Int]) -> Bool {
  require strains.size == @joints.size and 0 <= hook < @joints.size

  strains[hook] <= grip or any near, other in @joints {
    other != :hooked and (near - hook).abs() <= relief and strains[near] >= strains[hook]
  }
}

// Whether all that has happened to the vane is that some hooks have opened, each of them more than
// seven barbs from any other gap. This holds of many bends together if it holds of each.
pub spec fn Vane.is_unshredded_since(self, before: Vane) -> Bool {
  @roots == before.roots and @is_ruffled == before.is_ruffled and every i, joint in @joints {
    joint == before.joints[i] or (before.joints[i] == :hooked and joint == :gap and @is_alone(i))
  }
}

pub spec fn Vane.is_alone(self, gap: Int) -> Bool {
  every i, joint in @joints { joint != :gap or i == gap or (i - gap).abs() > 7 }
}

// Whether it has the same barbs in the same places, and the same down.
pub spec fn Vane.has_barbs_of(self, before: Vane) -> Bool {
  @roots == before.roots
    and every i, joint in @joints { (joint == :loose) == (before.joints[i] == :loose) }
}

// Whether all that has happened to the vane is that one hook, at most, has opened.
pub spec fn Vane.is_split_from(self, before: Vane) -> Bool {
  @roots == before.roots and @is_ruffled == before.is_ruffled and every i, joint in @joints {
    joint == before.joints[i]
      or (before.joints[i] == :hooked
        and joint == :gap
        and every j in 0..@joints.size { j == i or @joints[j] == before.joints[j] })
  }
}

// Whether all that has happened to the vane is that hooks have opened.
pub spec fn Vane.has_only_opened_since(self, before: Vane) -> Bool {
  @roots == before.roots and @is_ruffled == before.is_ruffled and every i, joint in @joints {
    joint == before.joints[i] or (before.joints[i] == :hooked and joint == :gap)
  }
}
