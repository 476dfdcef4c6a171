import json { Json }
import math { pi, tau }

// A place or a step in the plane. y points down, so angles run clockwise.
pub data Point { x: F64 = 0.0, y: F64 = 0.0 }
pub Point is vector
pub Point is Json

// A step of one unit at this angle.
pub fn Point.toward(angle: F64) -> Point { Point { x: angle.cos(), y: angle.sin() } }

pub fn Point.dot(self, other: Point) -> F64 { @x * other.x + @y * other.y }
pub fn Point.length(self) -> F64 { @dot(self).sqrt() }
pub fn Point.angle(self) -> F64 { @y.atan2(@x) }
pub fn Point.distance_to(self, other: Point) -> F64 { (other - self).length() }

pub fn Point.distance_to_segment(self, from: Point, to: Point) -> F64 {
  step = to - from
  if step.dot(step) == 0.0 { return @distance_to(from) }
  share = ((self - from).dot(step) / step.dot(step)).clamp(0.0, 1.0)
  @distance_to(from + step * share)
}

// The shorter way round from one angle to another.
pub fn turn_between(from: F64, to: F64) -> F64 { (to - from + pi).floor_mod(tau) - pi }

expect Point { x: 5, y: 3 }.distance_to_segment(Point {}, Point { x: 10 }) == 3.0
expect Point { x: 14, y: 3 }.distance_to_segment(Point {}, Point { x: 10 }) == 5.0
expect turn_between(3.0, -3.0).is_near(tau - 6.0, 1e-9)
