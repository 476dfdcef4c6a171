// Painting hundreds of barbs is slow, so each feather keeps its picture on a canvas of its own.
import browser
import ./bounds { Bounds }
import ./feather { Feather }
import ./motion { Motion }
import ./paint { paint_feather }
import ./point { Point }
import ./pose { Air }

// Some browsers refuse a canvas of more than 4,096 pixels each way.
const largest_side = 3900.0

// `density` is the pixels to a unit that are wanted, and `urgency` is how out of date the picture
// is. `covered` is the part of the table that it shows.
pub type Sprite {
  motion: Motion,
  air: Air = Air {},
  density: F64 = 0.0,
  pub readonly urgency: F64 = 0.0,
  pen: CanvasRenderingContext2D,
  covered: Bounds = Bounds(Point {}),
}

pub fn new_pen() -> CanvasRenderingContext2D {
  document.create_element("canvas").get_context("2d") else panic("a new canvas has a 2D context")
}

pub fn Sprite.new(feather: Frozen<Feather>, is_grown: Bool = false) -> Sprite {
  Sprite { motion: Motion(feather, is_grown: is_grown), pen: new_pen() }
}

// What's under the hand is the most urgent, then what's settling, and then what the air moves.
pub fn Sprite.advance(edit self, feather: Frozen<Feather>, seconds: F64, air: Air, density: F64) {
  if feather != @motion.feather {
    @motion.follow(feather)
    @urgency += 100.0
  }

  if density != @density { @urgency += 50.0 }
  if not @motion.is_settled() { @urgency += 4.0 }
  if air.drift > 0.0 or air.flutter > 0.001 { @urgency += 0.3 + feather.softness }
  @motion.advance(seconds)
  @air = air
  @density = density
}

pub fn Sprite.repaint(edit self) {
  pose = @motion.pose(@air)
  bounds = pose.bounds().padded(16)
  density = min(@density, largest_side / max(bounds.size().x, bounds.size().y))

  // A corner on a whole pixel keeps the barbs sharp when the picture is copied to the stage.
  corner = Point { x: (bounds.low.x * density).floor(), y: (bounds.low.y * density).floor() }
  wipe(@pen, bounds.size() * density)
  @pen.set_transform(density, 0, 0, density, -corner.x, -corner.y)
  paint_feather(@pen, @motion.feather.value, pose, 1.0 / density)
  size = Point { x: F64(@pen.canvas.width), y: F64(@pen.canvas.height) }
  @covered = Bounds { low: corner / density, high: (corner + size) / density }
  @urgency = 0.0
}

// Resizing a canvas is slow, so it's given room to spare.
fn wipe(pen: CanvasRenderingContext2D, size: Point) {
  (width, height) = (size.x.to_int_clamped(1), size.y.to_int_clamped(1))
  canvas = pen.canvas
  if not (width <= canvas.width <= width + 128) { canvas.width = width + 64 }
  if not (height <= canvas.height <= height + 128) { canvas.height = height + 64 }
  pen.reset_transform()
  pen.clear_rect(0, 0, canvas.width, canvas.height)
}

// Copies the picture to a pen that's set to the table's units.
pub fn Sprite.stamp(self, pen: CanvasRenderingContext2D) {
  pen.draw_image(@pen.canvas, @covered.low.x, @covered.low.y, @covered.size().x, @covered.size().y)
}
