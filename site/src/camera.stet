// How the table's units map to the pixels of the canvas, whose middle is the table's origin.
import ./point { Point }

// This much of the table always shows.
const least_width = 800.0
const least_height = 640.0

pub data Camera { size: Point, scale: F64 }

pub fn Camera.new(size: Point) -> Camera {
  Camera { size, scale: min(max(size.x, 1.0) / least_width, max(size.y, 1.0) / least_height) }
}

// A pointer that has left the canvas counts as at its edge, so no feather is dragged out of reach.
pub fn Camera.to_table(self, pixel: Point) -> Point {
  inside = Point { x: pixel.x.clamp(0.0, @size.x), y: pixel.y.clamp(0.0, @size.y) }
  (inside - @size / 2) / @scale
}

expect Camera(Point { x: 400, y: 600 }).to_table(Point { x: 0, y: 400 })
  == Point { x: -400, y: 200 }
