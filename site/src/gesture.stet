// A gesture is all that happens between pressing and letting go. It works on its own copy of the
// design, so one that's interrupted can simply be dropped.
import ./design { Design }
import ./feather { Feather }
import ./point { Point }
import ./shaft { Shaft }
import ./stroke { Stroke }

pub type Gesture { pub readonly design: Design, before: Design, stroke: Stroke }

pub fn Gesture.new(design: Design, at: Point, time: F64) -> Gesture {
  Gesture { design, before: design, stroke: Stroke(at, time) }
}

pub fn Gesture.move(edit self, to: Point, time: F64) {
  @stroke.extend(to, time)
  if not @stroke.is_long_enough() { return }
  @design = @before
  @design.add(Feather.grow(@before.next_id(), Shaft.through(@stroke.path), @stroke.softness()))
}
