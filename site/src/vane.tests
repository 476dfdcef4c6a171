fn vane_with(joints: [Joint]) -> Vane {
  var vane = Vane()
  for joint in joints { vane.sprout(1, joint) }
  vane
}

fn clump_sizes(vane: Vane) -> List<Int> { vane.clumps().map(clump => clump.end - clump.start) }

expect clump_sizes(Vane()) == [1]
expect clump_sizes(vane_with([:hooked, :hooked, :gap, :loose, :hooked])) == [3, 1, 2]
expect vane_with([:hooked, :gap, :loose, :gap]).gap_count() == 2

test "a split is mended from either side" {
  whole = vane_with([:hooked, :hooked, :hooked, :hooked])
  var vane = copy whole
  vane.split(1)
  expect clump_sizes(vane) == [2, 3]
  vane.mend(each(1, 2))
  expect vane == whole
}

test "ruffling breaks a vane into tufts" {
  var vane = vane_with(List.filled(11, Joint.hooked))
  for barb in 0..12 { vane.ruffle(barb) }
  expect clump_sizes(vane) == [1, 5, 5, 1]
}

test "mending every barb undoes any rough handling" (has_hook: List<Bool>, handled: List<u8>) {
  grown = vane_with(has_hook.map(has => if has { Joint.hooked } else { Joint.loose }))
  var vane = copy grown
  for number in handled {
    barb = Int(number) % vane.barb_count()
    vane.ruffle(barb)
    if barb > 0 { vane.split(barb - 1) }
  }

  for barb in 0..vane.barb_count() { vane.mend(barb) }
  expect vane == grown
}

test "a bend opens the most strained hook, and holding it there opens no more" {
  var vane = vane_with([:hooked, :hooked, :hooked, :hooked])
  for _ in 0..2 {
    vane.bend([1500, 1600, 1900, 1700])
    expect vane.joints == [:hooked, :hooked, :gap, :hooked]
  }
}

test "an open gap slackens the seven hooks on each side, but down doesn't" {
  hooks = List.filled(10, Joint.hooked)
  strains = List.filled(21, 5000)
  expect vane_with(hooks + [Joint.gap] + hooks).slackened(strains)
    == List.filled(3, 5000) + List.filled(15, 0) + List.filled(3, 5000)
  expect vane_with(hooks + [Joint.loose] + hooks).slackened(strains) == strains
}
