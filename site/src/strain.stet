// Where a bend opens gaps. The hook under the most strain gives way first, which slackens the hooks
// near it. Then the most strained of the rest gives way, until all that are left can hold.

// The most strain that a hook can bear.
pub const grip = 1000

// A gap slackens this many hooks on each side of it.
pub const relief = 7

fn is_near(hook: Int, other: Int) -> Bool { hook - relief <= other <= hook + relief }

// Returns the hooks that give way, given the strain on each.
pub fn breaking_hooks(strains: [Int]) -> List<Int> {
  // A hook that can bear its strain holds.
  claim every gap in result { 0 <= gap < strains.size and strains[gap] > grip }

  // One that can't bear it only holds if a hook nearby, under as much strain or more, gave way.
  claim every hook, strain in strains {
    strain <= grip or any gap in result { is_near(hook, gap) and strains[gap] >= strain }
  }

  // The first gap opens where the strain is greatest.
  claim if result.size > 0 {
    every strain in strains { strain <= strains[result[0]] }
  }

  // However tight the bend, it never shreds the vane.
  claim every i, gap in result {
    every earlier in result[..i] { not is_near(gap, earlier) }
  }

  var gaps = List<Int>()
  while next_to_break(strains, gaps) is some(next) {
    invariant every hook, strain in strains {
      strain <= grip
        or is_taut(hook, gaps)
        or any gap in gaps { is_near(hook, gap) and strains[gap] >= strain }
    }

    gaps.push(next)
  }

  gaps
}

spec fn is_taut(hook: Int, gaps: [Int]) -> Bool {
  every gap in gaps { not is_near(hook, gap) }
}

fn next_to_break(strains: [Int], gaps: [Int]) -> Int? {
  claim if result is some(hook) {
    0 <= hook < strains.size and strains[hook] > grip and is_taut(hook, gaps)
  }

  claim every other, strain in strains {
    if strain > grip and is_taut(other, gaps) { result is some(hook) and strains[hook] >= strain }
  }

  var worst: Int? = none, greatest = grip
  for hook, strain in strains {
    invariant greatest == if worst is some(found) { strains[found] } else { grip }

    if strain > greatest and not gaps.any(gap => is_near(hook, gap)) {
      worst = hook
      greatest = strain
    }
  }

  worst
}
