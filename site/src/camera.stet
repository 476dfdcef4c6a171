// How the table's units map to the pixels of the canvas, whose middle is the table's origin.
import ./design { Design }
import ./point { Point }
import ./pose { resting_pose }

// The table always shows at least this far each way from its middle.
const least_reach = Point { x: 400, y: 320 }

// The picture fades out at its edge, so what's this near the edge doesn't count as showing.
const margin = 20.0

pub data Camera { size: Point, scale: F64 }

// A camera that's far enough back to show the whole design.
pub fn Camera.new(size: Point, design: Design) -> Camera {
  var reach = least_reach
  for feather in design.feathers {
    bounds = resting_pose(feather.value).bounds().padded(margin)
    reach.x = max(reach.x, max(-bounds.low.x, bounds.high.x))
    reach.y = max(reach.y, max(-bounds.low.y, bounds.high.y))
  }

  Camera { size, scale: min(max(size.x, 1.0) / reach.x, max(size.y, 1.0) / reach.y) / 2 }
}

// A pointer that has left the canvas counts as at its edge, so no feather is dragged out of reach.
pub fn Camera.to_table(self, pixel: Point) -> Point {
  inside = Point { x: pixel.x.clamp(0.0, @size.x), y: pixel.y.clamp(0.0, @size.y) }
  (inside - @size / 2) / @scale
}

// Whether any feather has none of its barbs in the picture. A bare shaft is too thin to be noticed.
pub fn Camera.misses_any(self, design: Design) -> Bool {
  reach = @to_table(@size) - margin
  design.feathers.any(feather => {
    resting_pose(feather.value).barbs.all(barb => {
      middle = barb.curve.at(0.5)
      middle.x.abs() > reach.x or middle.y.abs() > reach.y
    })
  })
}
