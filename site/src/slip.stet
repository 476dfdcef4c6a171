// Tells a preening finger's slip from a backward stroke. Both begin alike, so the barbs that the
// finger catches are only ruffled once it has gone too far for a slip.
import ./feather { BarbId }
import ./point { Point }
import ./shaft { Shaft }

// A finger that goes further back than this ruffles.
const slip_pixels = 9.0

// Preen reports moves as short as this, even on a large screen, or they'd hide where a finger
// turned.
pub const longest_stride_pixels = 5.0

// A slip of 8 pixels ruffles nothing, and one of 20 does, though a stride may hide each of its
// ends.
expect 8.0 < slip_pixels < 20.0 - 2.0 * longest_stride_pixels

// What's known of the finger on one feather. Backward is another way at each link of a curled
// shaft, so `marks` has, for each link, the place that the finger has come back from. `caught`
// gives the link of each barb that's waiting.
pub type Slip { longest: F64, marks: List<Point>, pub readonly caught: Map<BarbId, Int> = Map() }

// `pixel` is how many units a pixel covers.
pub fn Slip.new(shaft: Shaft, finger: Point, pixel: F64) -> Slip {
  claim result.caught.is_empty()

  Slip { longest: slip_pixels * pixel, marks: List.filled(shaft.headings.size, finger) }
}

pub fn Slip.catch_barb(edit self, barb: BarbId, link: Int) {
  claim every other, _ in @caught { other == barb or (old @caught).has(other) }

  @caught[barb] = link
}

// Moves the finger on, given the way to the tip for each link. Returns the barbs to ruffle, and
// lets go of those whose slip has been made good.
pub fn Slip.follow(edit self, finger: Point, headings: [F64]) -> List<BarbId> {
  claim every barb in result { (old @caught).has(barb) }
  claim every barb, _ in @caught { (old @caught).has(barb) }

  var setbacks = List<F64>()
  for link, heading in headings {
    forward = Point.toward(heading)
    setback = (@marks[link] - finger).dot(forward)
    setbacks.push(setback)
    if setback <= 0.0 { @marks[link] = finger }

    // The mark trails a long stroke, so that a short way forward is enough to end it.
    if setback > @longest { @marks[link] = finger + forward * @longest }
  }

  longest = @longest
  var ruffled = List<BarbId>()
  for barb, link in @caught {
    if setbacks[link] > longest { ruffled.push(barb) }
  }

  @caught.retain((_, link) => 0.0 < setbacks[link] <= longest)
  ruffled
}
