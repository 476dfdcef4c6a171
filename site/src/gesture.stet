// A gesture is all that happens between pressing and letting go. It works on its own copy of the
// design, so one that's interrupted can simply be dropped.
import ./design { Design }
import ./dye { Dye }
import ./feather { Feather }
import ./point { Point }
import ./shaft { Shaft }
import ./stroke { Stroke }

pub type Gesture { pub readonly design: Design, before: Design, dye: Dye, stroke: Stroke }

pub fn Gesture.new(design: Design, dye: Dye, at: Point, time: F64) -> Gesture {
  Gesture { design, before: design, dye, stroke: Stroke(at, time) }
}

pub fn Gesture.move(edit self, to: Point, time: F64) {
  @stroke.extend(to, time)
  if not @stroke.is_long_enough() { return }
  @design = @before
  shaft = Shaft.through(@stroke.path)
  @design.add(Feather.grow(@before.next_id(), shaft, @stroke.softness(), dye: @dye))
}
