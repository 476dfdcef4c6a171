// Keeps a picture of each feather, and repaints as many in each frame as the device has time for.
import browser
import ./layout { Placement }
import ./pose { Air }
import ./sprite { Sprite }

const fewest_repaints = 1.0
const most_repaints = 24.0
const slow_frame_seconds = 0.024

// A feather that's turned over feels the wind from its other side, so it needs a second picture.
data Face { id: Int, is_mirrored: Bool }

fn face_of(placement: Placement) -> Face {
  Face { id: placement.feather.id, is_mirrored: placement.is_mirrored }
}

// `quota` is how many pictures may be repainted in a frame.
pub type Scene { sprites: Map<Face, Sprite> = Map(), quota: F64 = 6.0 }

pub fn Scene.new() -> Scene { Scene {} }

// A scene in still air, in which every feather has had a minute to grow.
pub fn Scene.at_rest(placements: [Placement], density: F64) -> Scene {
  var scene = Scene()
  scene.advance(placements, 60, Air {}, density)
  for face in scene.sprites.keys() { scene.sprites[face].repaint() }
  scene
}

// `density` is the canvas's pixels to a unit.
pub fn Scene.advance(edit self, placements: [Placement], seconds: F64, air: Air, density: F64) {
  wanted = Map.of(placements, placement => (face_of(placement), placement))
  @sprites.retain((face, _) => wanted.has(face))
  for face, placement in wanted {
    if not @sprites.has(face) {
      @sprites[face] = Sprite(placement.feather, is_grown: face.is_mirrored)
    }

    felt = if face.is_mirrored {
      Air { ..air, seconds: air.seconds + 2.0, lean: -air.lean }
    } else {
      air
    }

    @sprites[face].advance(placement.feather, seconds, felt, density * placement.zoom)
  }
}

// Repaints the most urgent pictures, and fewer of them if the last frame took long.
pub fn Scene.repaint_some(edit self, frame_seconds: F64) {
  @quota *= if frame_seconds > slow_frame_seconds { 0.85 } else { 1.01 }
  @quota = @quota.clamp(fewest_repaints, most_repaints)
  var due = @sprites.keys().filter(face => @sprites[face].urgency > 0.0)
  due.sort_with((a, b) => @sprites[a].urgency > @sprites[b].urgency)
  due.truncate(@quota.to_int_clamped(0))
  for face in due { @sprites[face].repaint() }
}

pub fn Scene.draw(self, pen: CanvasRenderingContext2D, placements: [Placement]) {
  for placement in placements {
    base = placement.feather.shaft.base
    pen.save()
    pen.translate(placement.at.x, placement.at.y)
    pen.rotate(placement.heading)
    pen.scale(placement.scale, placement.scale * placement.flip)
    pen.rotate(-placement.feather.shaft.reach().angle())
    pen.translate(-base.x, -base.y)
    @sprites[face_of(placement)].stamp(pen)
    pen.restore()
  }
}
