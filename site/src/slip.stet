// Tells a preening finger's slip from a backward stroke. Both begin alike, so the barbs that the
// finger catches are only ruffled once it has gone too far for a slip.
import ./feather { Side }
import ./point { Point }
import ./shaft { Shaft }

// What's known of the finger on one feather. Backward is another way at each link of a curled
// shaft, so `marks` has, for each link, the place that the finger has come back from. `caught`
// gives the link of each barb that's waiting, by its side and number.
pub type Slip {
  longest: F64,
  marks: List<Point>,
  pub readonly caught: Map<(Side, Int), Int> = Map(),
}

pub fn Slip.new(shaft: Shaft, finger: Point, longest: F64) -> Slip {
  claim result.caught.is_empty()

  Slip { longest, marks: List.filled(shaft.headings.size, finger) }
}

pub fn Slip.catch_barb(edit self, side: Side, number: Int, link: Int) {
  claim every barb, _ in @caught { barb == (side, number) or (old @caught).has(barb) }

  @caught[(side, number)] = link
}

// Moves the finger on, given the way to the tip for each link. Returns the barbs to ruffle, and
// lets go of those whose slip has been made good.
pub fn Slip.follow(edit self, finger: Point, headings: [F64]) -> List<(Side, Int)> {
  claim every barb in result { (old @caught).has(barb) }
  claim every barb, _ in @caught { (old @caught).has(barb) }

  var setbacks = List<F64>()
  for link, heading in headings {
    forward = Point.toward(heading)
    setback = (@marks[link] - finger).dot(forward)
    setbacks.push(setback)
    if setback <= 0.0 { @marks[link] = finger }

    // The mark trails a long stroke, so that a short way forward is enough to end it.
    if setback > @longest { @marks[link] = finger + forward * @longest }
  }

  longest = @longest
  var ruffled = List<(Side, Int)>()
  for barb, link in @caught {
    if setbacks[link] > longest { ruffled.push(barb) }
  }

  @caught.retain((_, link) => 0.0 < setbacks[link] <= longest)
  ruffled
}
