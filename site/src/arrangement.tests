import ./samples { sample_design }
import ./workbench { design_of, ids_by_place }

fn automatic_for(softnesses: [F64]) -> Arrangement {
  Arrangement.automatic(design_of(softnesses).feathers)
}

test "at first each kind has its tier, and the uppermost feather comes first" {
  arrangement = Arrangement.automatic(sample_design().feathers)
  expect arrangement.back == Tier { ids: [2], rib_count: 11, spread: 150, length: 50 }
  expect arrangement.middle == Tier { ids: [1], rib_count: 11, spread: 150, length: 39 }
  expect arrangement.front == Tier { ids: [5, 4, 3], rib_count: 11, spread: 150, length: 30 }
  expect arrangement.aside == [] and arrangement.fans == 1
}

fn automatic_lengths(softnesses: List<F64>) -> List<Int> {
  Depth.all.map(depth => automatic_for(softnesses).tier(depth).length)
}

test automatic_lengths {
  []       => [30, 30, 30]
  [0]      => [30, 30, 50]
  [0.5]    => [30, 50, 30]
  [1]      => [50, 30, 30]
  [0, 0.5] => [30, 50, 39]
  [0, 1]   => [50, 30, 39]
  [0.5, 1] => [50, 39, 30]
}

test "an automatic tier has 11 ribs, or as many as it needs" {
  (feathers, ribs) = each((0, 11), (6, 11), (7, 13), (24, 47))
  expect automatic_for(List.filled(feathers, 0.0)).front.rib_count == ribs
}

test "the ribs rise for a feather that joins, and stay when it leaves" {
  var arrangement = automatic_for([0, 0, 0])
  expect arrangement.set(:ribs(:front), 6)
  arrangement.insert(9, :tier(:front))
  expect arrangement.front.ids == [3, 2, 1, 9] and arrangement.front.rib_count == 7
  arrangement.remove(2)
  arrangement.insert(2, :aside)
  arrangement.insert(8, :aside, index: 0)
  expect ids_by_place(arrangement) == [[], [], [3, 1, 9], [8, 2]]
  expect arrangement.front.rib_count == 7
}

test "a setting takes both ends of its range, and nothing beyond them" {
  (setting, least, most) = each(
    (Setting.ribs(:front), 5, 47),
    (Setting.ribs(:back), 1, 47),
    (Setting.spread(:middle), 20, 180),
    (Setting.length(:front), 15, 90),
    (Setting.fans, 1, 99),
  )
  var arrangement = automatic_for([0, 0, 0])
  expect arrangement.range_of(setting) == (least, most)
  for value in [least - 1, most + 1] { expect not arrangement.set(setting, value) }
  expect arrangement == automatic_for([0, 0, 0])
  for value in [least, most] {
    expect arrangement.set(setting, value) and arrangement.value_of(setting) == value
  }
}
