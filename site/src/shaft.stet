// The shaft of a feather. A place on it is given as `along`, from 0 at the base to 1 at the tip.
import json { Json }
import ./blend { mix, ramp }
import ./point { Point, turn_between }

const link_count = 80
const most_bend = 3.5

// A shaft is a chain of equal links, each with a heading, so no bend can change its length.
pub data Shaft { base: Point, length: F64, headings: List<F64> } where headings.size == link_count
pub Shaft is Json

// The shaft that follows a hand-drawn path, without its tremors.
pub fn Shaft.through(path: [Point]) -> Shaft {
  require path.size > 0

  steps = (length_of(path) / 5.0).to_int_clamped(1, 1000)
  points = evenly_spaced(smoothed(evenly_spaced(path, steps)), link_count)
  var headings = List<F64>(), heading = 0.0
  for i in 0..link_count {
    heading += turn_between(heading, (points[i + 1] - points[i]).angle())
    headings.push(heading)
  }

  Shaft { base: points[0], length: length_of(points), headings }
}

pub fn Shaft.heading_at(self, along: F64) -> F64 {
  // A link's heading is that of its middle.
  position = (along * link_count - 0.5).clamp(0.0, link_count - 1.0)
  link = position.floor().to_int_clamped(0, link_count - 2)
  mix(@headings[link], @headings[link + 1], position - F64(link))
}

// The same shaft, with each link turned by an angle that depends on how far along it is.
pub fn Shaft.turned_by(self, turn: fn(F64) -> F64) -> Shaft {
  headings = List.filled_by(link_count, i => @headings[i] + turn((F64(i) + 0.5) / link_count))
  Shaft { base: @base, length: @length, headings }
}

// Bends the shaft about its base, to bring the place that's held as near as it can to the target.
pub fn Shaft.pulled(self, held: F64, target: Point) -> Shaft {
  claim identical(result.base, @base) and identical(result.length, @length)

  // This creeps toward the target, and doesn't search every bend, so the shaft never flips over.
  var angle = 0.0
  for step in [0.1, -0.1, 0.01, -0.01, 0.002, -0.002] {
    while (angle + step).abs() <= most_bend
        and @miss(held, angle + step, target) < @miss(held, angle, target) {
      angle += step
    }
  }

  @bent(held, angle)
}

fn Shaft.bent(self, held: F64, angle: F64) -> Shaft {
  @turned_by(along => angle * ramp(0.25 * held, held, along))
}

fn Shaft.miss(self, held: F64, angle: F64, target: Point) -> F64 {
  @bent(held, angle).spine().at(held).distance_to(target)
}

// The ends of a shaft's links, worked out once so that many places can be looked up.
pub data Spine { points: List<Point> }

pub fn Shaft.spine(self) -> Spine {
  var points: List<Point> = [@base]
  for i, heading in @headings {
    points.push(points[i] + Point.toward(heading) * (@length / link_count))
  }

  Spine { points }
}

// The step from the base to the furthest place on the shaft, which is the tip unless it curls back.
pub fn Shaft.reach(self) -> Point {
  var reach = Point {}
  for point in @spine().points {
    if point.distance_to(@base) > reach.length() { reach = point - @base }
  }

  reach
}

pub fn link_at(along: F64) -> Int {
  (along * link_count).floor().to_int_clamped(0, link_count - 1)
}

pub fn Spine.at(self, along: F64) -> Point {
  position = along * link_count
  link = link_at(along)
  @points[link] + (@points[link + 1] - @points[link]) * (position - F64(link))
}

// How far along the shaft comes nearest to a point.
pub fn Spine.nearest(self, point: Point) -> F64 {
  var best = 0
  for i, other in @points {
    if other.distance_to(point) < @points[best].distance_to(point) { best = i }
  }

  F64(best) / link_count
}

fn length_of(path: [Point]) -> F64 {
  var length = 0.0
  for i in 1..path.size { length += path[i - 1].distance_to(path[i]) }
  length
}

// The points that cut a path into this many equal steps, with both of its ends.
fn evenly_spaced(path: [Point], steps: Int) -> List<Point> {
  spacing = length_of(path) / F64(steps)
  var points: List<Point> = [path[0]], walked = 0.0
  for i in 1..path.size {
    leg = path[i] - path[i - 1]
    while points.size < steps and F64(points.size) * spacing < walked + leg.length() {
      points.push(path[i - 1] + leg * ((F64(points.size) * spacing - walked) / leg.length()))
    }

    walked += leg.length()
  }

  points.grow_by(steps + 1 - points.size, path[path.size - 1])
  points
}

fn smoothed(take points: List<Point>) -> List<Point> {
  for _ in 0..24 {
    before = copy points
    for i in 1..points.size - 1 {
      points[i] = (before[i - 1] + before[i] * 2 + before[i + 1]) / 4
    }
  }

  points
}
