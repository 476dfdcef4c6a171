// Forty hooks under no strain, but for those that are given.
fn strains_with(peaks: [(Int, Int)]) -> List<Int> {
  var strains = List.filled(40, 0)
  for (hook, strain) in peaks { strains[hook] = strain }
  strains
}

expect breaking_hooks([]) == []
expect breaking_hooks(strains_with([(5, 1000)])) == []
expect breaking_hooks(strains_with([(5, 1001), (30, 4000)])) == [30, 5]

test "a gap saves the seven hooks on each side, and no more" {
  expect breaking_hooks(strains_with([(13, 2000), (20, 3000), (27, 2000)])) == [20]
  expect breaking_hooks(strains_with([(12, 2000), (20, 3000), (28, 2500)])) == [20, 28, 12]
}

test "an even strain opens evenly spaced gaps" {
  expect breaking_hooks(List.filled(20, 5000)) == [0, 8, 16]
}
