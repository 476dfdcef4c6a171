import ./point { Point }
import ./shaft { Shaft }
import ./workbench { design_of }

expect ribs_of(Design()) == []

test "straight feathers of any kind need no more room than a bare handle, and nor does a dot" {
  dot = Feather.grow(1, Shaft.through([Point {}]), 0)
  var design = design_of([0, 0.5, 1])
  expect extent_of(design) == extent_of(Design())
  design.put(dot)
  expect extent_of(design) == extent_of(Design())
  expect ribs_of(design).all(rib => rib.scale.is_finite())
}

test "plumes stand behind quills, and are longer" {
  ribs = ribs_of(design_of([0, 1]))
  expect ribs.map(rib => rib.feather.id) == List.filled(11, 2) + List.filled(11, 1)
  expect ribs[0].scale > ribs[11].scale
}

test "every feather is in the fan, and each rib has a mirror image" {
  count = each(1, 6, 7, 24)
  softness = each(0.0, 0.5)
  design = design_of(List.filled_by(count, i => F64(i % 3) * softness))
  ribs = ribs_of(design)
  for feather in design.feathers { expect ribs.any(rib => rib.feather.id == feather.id) }
  for rib in ribs {
    expect rib.angle == 0.0
      or ribs.has(Rib { ..rib, angle: -rib.angle, is_mirrored: not rib.is_mirrored })
  }
}
