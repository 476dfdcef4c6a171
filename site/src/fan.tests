import random
import ./point { Point }
import ./samples { sample_design }
import ./shaft { Shaft }
import ./workbench { any_change, design_of }

expect ribs_of(Design()) == []

test "straight feathers of any kind need no more room than a bare handle, and nor does a dot" {
  dot = Feather.grow(1, Shaft.through([Point {}]), 0)
  var design = design_of([0, 0.5, 1])
  expect extent_of(design) == extent_of(Design())
  design.put(dot)
  expect extent_of(design) == extent_of(Design())
  expect ribs_of(design).all(rib => rib.scale.is_finite())
}

test "plumes stand behind quills, and are longer" {
  ribs = ribs_of(design_of([0, 1]))
  expect ribs.map(rib => rib.feather.id) == List.filled(11, 2) + List.filled(11, 1)
  expect ribs[0].scale > ribs[11].scale
}

test "every feather is in the fan, and each rib has a mirror image" {
  count = each(1, 6, 7, 24)
  softness = each(0.0, 0.5)
  design = design_of(List.filled_by(count, i => F64(i % 3) * softness))
  ribs = ribs_of(design)
  for feather in design.feathers { expect ribs.any(rib => rib.feather.id == feather.id) }
  for rib in ribs {
    expect rib.angle == 0.0
      or ribs.has(Rib { ..rib, angle: -rib.angle, is_mirrored: not rib.is_mirrored })
  }
}

fn degrees_of(rib: Rib) -> F64 { rib.angle * 180 / pi }

// The samples' Front tier from left to right, as each rib's dye and angle.
fn front_with(ribs: Int, spread: Int) -> Text {
  design =
    sample_design().arranged(:set(:ribs(:front), ribs)).arranged(:set(:spread(:front), spread))
  var front = ribs_of(design).filter(rib => rib.length == 30)
  front.sort_with((a, b) => a.angle < b.angle)
  front.map(rib => "{rib.feather.dye.name} {degrees_of(rib).to_fixed(0)}").join(", ")
}

test front_with {
  5, 180 => "pheasant -90, jay -45, peacock 0, jay 45, pheasant 90"
  6, 20  => "pheasant -10, jay -6, peacock -2, peacock 2, jay 6, pheasant 10"
  8, 140 => "peacock -70, pheasant -50, jay -30, peacock -10, peacock 10, jay 30, pheasant 50, peacock 70"
}

test "a lone rib stands upright, and two take the whole spread" {
  angles =
    [1, 2].map(ribs => ribs_of(design_of([0]).arranged(:set(:ribs(:front), ribs))).map(degrees_of))
  expect angles[0] == [0.0] and angles[1].map(angle => angle.round()) == [75.0, -75.0]
}

test "every tier is drawn to one scale, and a front tier may be the longest" {
  design = design_of([0, 0]).arranged(:send(1, :tier(:back))).arranged(:set(:length(:front), 90))
  ribs = ribs_of(design)
  expect ribs.map(rib => rib.length) == List.filled(11, 30) + List.filled(11, 90)
  expect ribs[11].scale.is_near(3.0 * ribs[0].scale, 1e-9)
}

// A tier's ribs from left to right, by README.md's rule: an id and an angle in degrees for each.
fn model_of(tier: Tier) -> List<(Int, F64)> {
  if tier.ids.is_empty() { return [] }
  if tier.rib_count == 1 { return [(tier.ids[0], 0.0)] }
  var ids: List<Int> = if tier.rib_count % 2 == 1 { [tier.ids[0]] } else { [] }
  var next = ids.size
  while ids.size < tier.rib_count {
    if next == tier.ids.size { next = 0 }
    ids = [tier.ids[next]] + ids + [tier.ids[next]]
    next += 1
  }

  gap = F64(tier.spread) / F64(tier.rib_count - 1)
  List.filled_by(ids.size, i => (ids[i], gap * F64(i) - F64(tier.spread) / 2))
}

test "any arrangement's ribs agree with a plain model, and inner ones lie over outer" (seed: u32) {
  set_time_limit(2m)
  var rng = random.new(seed)
  var design = design_of(List.filled_by(rng.below(25), _ => rng.float()))
  for _ in 0..rng.below(40) { design = design.arranged(any_change(edit rng, design)) }
  var ribs = ribs_of(design)
  for depth in Depth.all {
    wanted = model_of(design.arrangement().tier(depth))
    var found = copy ribs[..wanted.size]
    ribs.remove_range(0, wanted.size)
    for i in 1..found.size { expect found[i].angle.abs() <= found[i - 1].angle.abs() }
    found.sort_with((a, b) => a.angle < b.angle)
    for i, (id, degrees) in wanted {
      expect found[i].feather.id == id and degrees_of(found[i]).is_near(degrees, 1e-9)
    }
  }

  expect ribs == []
}
