// When the camera draws back from the table, and when it comes in again.
import ./camera { Camera }
import ./design { Design }
import ./point { Point }

// `home` is the scale that the camera had before it drew back, and that it comes in to.
pub type Framing { pub readonly camera: Camera, home: F64 }

pub fn Framing.new() -> Framing {
  Framing { camera: Camera { size: Point {}, scale: 1 }, home: 1 }
}

fn Framing.is_drawn_back(self) -> Bool { @camera.scale < @home }

// Shows the whole design on a canvas of a new size. If the camera had drawn back, or the usual view
// would miss a feather, then it can still come in to the usual view.
pub fn Framing.resize(edit self, size: Point, design: Design) {
  usual = Camera(size, Design())
  can_come_in = @is_drawn_back() or usual.misses_any(design)
  @camera = Camera(size, design)
  @home = if can_come_in { usual.scale } else { @camera.scale }
}

pub fn Framing.draw_back(edit self, design: Design) {
  claim identical(@home, old @home)

  @camera = Camera(@camera.size, design)
}

// Comes as close as shows every feather whole, but no closer than home.
pub fn Framing.come_in(edit self, design: Design) {
  claim identical(@home, old @home)
  claim if old @is_drawn_back() { not (@camera.scale > @home) } else { identical(self, old self) }

  if not @is_drawn_back() { return }
  @camera = Camera(@camera.size, design)
  if @camera.scale > @home { @camera.scale = @home }
}
