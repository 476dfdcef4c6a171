import random
import ./pose { resting_pose }
import ./workbench { any_feather, between, stroked, table_with }

// The largest share of the way to the canvas's edge that any feather reaches.
fn fullness(camera: Camera, design: Design) -> F64 {
  shares = design.feathers.map(feather => {
    bounds = resting_pose(feather.value).bounds()
    across = max(-bounds.low.x, bounds.high.x) / camera.size.x
    2.0 * camera.scale * max(across, max(-bounds.low.y, bounds.high.y) / camera.size.y)
  })

  shares.max() else 0.0
}

test "however a feather is pushed about, the view is where it began or just holds it" (seed: u32) {
  set_time_limit(2m)
  var rng = random.new(seed), framing = Framing()
  size = Point { x: between(edit rng, 600, 2000), y: between(edit rng, 480, 1000) }
  var design = table_with(any_feather(edit rng))
  framing.resize(size, design)
  first = copy framing.camera
  for _ in 0..4 {
    before = copy framing.camera
    hand = Point {
      x: between(edit rng, -0.5, 1.5) * size.x,
      y: between(edit rng, -0.5, 1.5) * size.y,
    }

    held = design.feathers[0].shaft.spine().at(0.5 * F64(rng.below(3)))
    design = stroked(design, :move, [held, before.to_table(hand)])
    framing.come_in(design)
    if framing.camera.misses_any(design) { framing.draw_back(design) }

    expect framing.camera.scale <= first.scale and not framing.camera.misses_any(design)
    if before == first and not first.misses_any(design) {
      expect framing.camera == first
    } else {
      expect fullness(framing.camera, design) < 1.0
      expect framing.camera == first or fullness(framing.camera, design) > 0.93
    }
  }
}
