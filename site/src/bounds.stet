import ./point { Point }

// An upright rectangle, by its top left and bottom right corners.
pub data Bounds { low: Point, high: Point }

pub fn Bounds.new(point: Point) -> Bounds { Bounds { low: point, high: point } }

pub fn Bounds.include(edit self, point: Point) {
  @low = Point { x: min(@low.x, point.x), y: min(@low.y, point.y) }
  @high = Point { x: max(@high.x, point.x), y: max(@high.y, point.y) }
}

pub fn Bounds.padded(self, margin: F64) -> Bounds {
  Bounds { low: @low - margin, high: @high + margin }
}

pub fn Bounds.size(self) -> Point { @high - @low }
