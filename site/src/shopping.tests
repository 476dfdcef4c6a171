import random
import ./arrangement { Depth }
import ./feather { Feather }
import ./samples { sample_design }
import ./workbench { any_change, design_of }

fn lines_for(design: Design) -> List<Text> { csv_of(rows_to_buy(design)).lines().map(it => "{it}") }

test "the samples' list has the longest first, and then goes by dye" {
  expect lines_for(sample_design()) == [
    "Count,Dye,Kind,Length (cm)",
    "11,Flamingo,Ostrich plume,50",
    "11,Swan,Soft feather,39",
    "4,Blue jay,Sleek quill,30",
    "3,Peacock,Sleek quill,30",
    "4,Pheasant,Sleek quill,30",
  ]
}

test "kinds of one dye and length go alphabetically, and a different length is another row" {
  var design = design_of([0.5, 0, 1, 0]).arranged(:send(4, :tier(:back)))
  for depth in [Depth.middle, :back] { design = design.arranged(:set(:length(depth), 20)) }
  expect lines_for(design)[1..] == [
    "11,Swan,Sleek quill,30",
    "5,Swan,Ostrich plume,20",
    "6,Swan,Sleek quill,20",
    "11,Swan,Soft feather,20",
  ]
}

expect rows_to_buy(Design()) == []

test "any list has each article once, in order, and counts every tier in use" (seed: u32) {
  set_time_limit(2m)
  var rng = random.new(seed), design = Design()
  for feather in design_of(List.filled_by(rng.below(25), _ => rng.float())).feathers {
    design.put(Feather { ..feather.value, dye: Dye.all[rng.below(Dye.all.size)] })
  }

  for _ in 0..rng.below(40) { design = design.arranged(any_change(edit rng, design)) }
  (rows, arrangement) = (rows_to_buy(design), design.arrangement())
  in_use = Depth.all.map(depth => arrangement.tier(depth)).filter(tier => not tier.ids.is_empty())
  expect rows.sum(row => row.count) == arrangement.fans * in_use.sum(tier => tier.rib_count)
  for i in 1..rows.size {
    (above, below) = (rows[i - 1].article, rows[i].article)
    expect above.length >= below.length
    if above.length > below.length { continue }
    expect (above.dye.label, above.kind.label) < (below.dye.label, below.kind.label)
  }
}
