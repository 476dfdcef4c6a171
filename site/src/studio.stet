// The page's state: the design, and the gesture that's changing it.
import ./design { Design }
import ./dye { Dye }
import ./gesture { Gesture }
import ./point { Point }

pub var dye = Dye.flamingo
var design = Design {}
var gesture: Gesture? = none

// The design as it looks now, with any gesture that's under way.
pub live shown = @gesture?.design else @design

pub fn choose_dye(chosen: Dye) { @dye = chosen }

pub fn press(at: Point, time: F64) { @gesture = Gesture(@design, @dye, at, time) }

pub fn drag(to: Point, time: F64) {
  if edit @gesture is some(gesture) { gesture.move(to, time) }
}

pub fn release() {
  if @gesture.take() is some(gesture) { @design = gesture.design }
}

pub fn cancel() { @gesture = none }
