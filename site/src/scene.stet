// Keeps a picture of each feather, and repaints as many in each frame as the device has time for.
import browser
import ./design { Design }
import ./pose { Air }
import ./sprite { Sprite }

const fewest_repaints = 2.0
const most_repaints = 24.0
const slow_frame_seconds = 0.024

// `quota` is how many pictures may be repainted in a frame.
pub type Scene { sprites: Map<Int, Sprite> = Map(), quota: F64 = 6.0 }

pub fn Scene.new() -> Scene { Scene {} }

pub fn Scene.advance(edit self, design: Design, seconds: F64, air: Air, density: F64) {
  @sprites.retain((id, _) => design.feathers.any(feather => feather.id == id))
  for feather in design.feathers {
    if not @sprites.has(feather.id) { @sprites[feather.id] = Sprite(feather) }
    @sprites[feather.id].advance(feather, seconds, air, density)
  }

  @quota *= if seconds > slow_frame_seconds { 0.85 } else { 1.01 }
  @quota = @quota.clamp(fewest_repaints, most_repaints)
  for id in @most_urgent() { @sprites[id].repaint(air, density) }
}

fn Scene.most_urgent(self) -> List<Int> {
  var due = @sprites.keys().filter(id => @sprites[id].urgency > 0.0)
  due.sort_with((a, b) => @sprites[a].urgency > @sprites[b].urgency)
  due.truncate(@quota.to_int_clamped(0))
  due
}

pub fn Scene.draw(self, pen: CanvasRenderingContext2D, design: Design) {
  for feather in design.feathers { @sprites[feather.id].stamp(pen) }
}
