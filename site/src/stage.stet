// The canvas, with its pointer and its frames.
import browser
import ./dancer
import ./fan { extent_of }
import ./framing { Framing }
import ./handle { paint_handle }
import ./layout { Grip, lay_out }
import ./paint { paint_stub }
import ./point { Point }
import ./pointers { Pointer, Pointers }
import ./pose { Air }
import ./scene { Scene }
import ./studio

pub var pointers = Pointers()
live is_held = @pointers.holder is not none

var framing = Framing()
var rearrangements_seen = 0
live camera = @framing.camera

// This poses every barb, so it's only worked out after a change, and not in each frame.
live must_draw_back = not @is_held and @camera.misses_any(studio.shown)

live fan_extent = extent_of(studio.shown)

// The panel lies over the canvas, since resizing that would move the view of the table.
var covered = Point {}

fn grip() -> Grip {
  Grip(@camera, @fan_extent, dancer.whirl, dancer.gathered, covered: @covered)
}

fn point_of(event: PointerEvent) -> Point { @camera.to_table(Point { x: event.x, y: event.y }) }

pub fn pointer_of(event: PointerEvent) -> Pointer {
  Pointer {
    id: event.id,
    kind: if event.pen { :pen } else if event.touch { :touch } else { :mouse },
  }
}

// The page calls this for a press anywhere on it. A second call for one press does nothing more.
pub fn land(pointer: Pointer) {
  if not @pointers.land(pointer) { return }
  dancer.let_go()
  studio.cancel()
}

fn press(event: PointerEvent) {
  if event.button != 0 { return }

  // If this pointer still has a gesture, its release was never heard.
  pointer = pointer_of(event)
  lift(pointer)
  land(pointer)
  if not @pointers.give_canvas(pointer) { return }
  match dancer.mode {
    :feathers => studio.press(point_of(event), event.time_stamp, 1.0 / @camera.scale)
    :fan => dancer.take_hold(point_of(event))
  }
}

// A context menu or another window can take a release, and then only the next event tells of it.
fn is_held_down(event: PointerEvent) -> Bool {
  event.touch or browser.event_of(event.handle)?.as<browser.MouseEvent>()?.buttons != 0
}

fn move(event: PointerEvent) {
  pointer = pointer_of(event)
  if not is_held_down(event) { lift(pointer) }
  if @pointers.is_palm(pointer) or (@pointers.holder is some(holder) and holder != pointer) {
    return
  }

  match dancer.mode {
    :feathers if not @is_held => studio.hover(point_of(event))
    :feathers => studio.drag(point_of(event), event.time_stamp)
    :fan => dancer.swing(point_of(event), grip())
  }
}

// The page calls this for a release anywhere on it.
pub fn lift(pointer: Pointer, is_canceled: Bool = false) {
  if not @pointers.lift(pointer) { return }
  dancer.let_go()
  if is_canceled { studio.cancel() } else { studio.release() }

  // A palm could land before the next frame, and keep the camera waiting.
  reframe()
}

// The camera only moves between gestures, so the table holds still while it's worked on.
fn reframe() {
  if @is_held { return }
  if @rearrangements_seen != studio.rearrangements { @framing.come_in(studio.shown) }
  @rearrangements_seen = studio.rearrangements
  if @must_draw_back { @framing.draw_back(studio.shown) }
}

fn size_of(element: Element) -> Point {
  Point { x: F64(element.client_width), y: F64(element.client_height) }
}

fn measure(canvas: HTMLCanvasElement) {
  size = size_of(canvas)
  if document.get_element_by_id("room") is some(room) { @covered = size - size_of(room) }
  if size != @camera.size { @framing.resize(size, studio.shown) }
  reframe()
}

fn animate(canvas: HTMLCanvasElement) {
  pen = canvas.get_context("2d") else return
  measure(canvas)
  var scene = Scene()
  var last_frame = await Window.next_frame()
  loop {
    now = await Window.next_frame()

    // A hidden tab gets no frames, so a long gap counts as a short one.
    seconds = min(now - last_frame, 100.0) / 1000.0
    last_frame = now
    measure(canvas)
    dancer.advance(seconds)
    draw_frame(pen, edit scene, air_at(now), seconds)
  }
}

fn air_at(now: F64) -> Air {
  drift = if Window.matches_media("(prefers-reduced-motion: reduce)") { 0.0 } else { 1.0 }
  dancer.whirl.stir(Air { seconds: now / 1000.0, drift })
}

fn draw_frame(pen: CanvasRenderingContext2D, edit scene: Scene, air: Air, seconds: F64) {
  placements = lay_out(studio.shown, grip(), air)
  scene.advance(placements, seconds, air, @camera.scale * window.device_pixel_ratio)
  scene.repaint_some(seconds)
  wipe(pen)
  scene.draw(pen, placements)
  paint_stub(pen, studio.stub)
  paint_handle(pen, grip())
}

// Clears the canvas, gives it a pixel for each of the screen's, and sets it to the table's units.
fn wipe(pen: CanvasRenderingContext2D) {
  size = @camera.size * window.device_pixel_ratio
  (width, height) = (size.x.round().to_int_clamped(), size.y.round().to_int_clamped())
  if pen.canvas.width != width or pen.canvas.height != height {
    pen.canvas.width = width
    pen.canvas.height = height
  }

  density = @camera.scale * window.device_pixel_ratio
  pen.reset_transform()
  pen.clear_rect(0, 0, width, height)
  pen.set_transform(density, 0, 0, density, width / 2, height / 2)
}

fn description() -> Text {
  match dancer.mode {
    :feathers => "A table with {studio.shown.feathers.size.with_noun("feather", "feathers")}"
    :fan => "A fan made from {studio.feathers_in_fan.with_noun("feather", "feathers")}"
  }
}

// A press gives the focus to the canvas, which has no ring and which Tab passes by. Otherwise the
// panel around it would take the focus, and show its ring at the next shortcut.
pub view Stage() {
  <canvas
    class="tool-{studio.tool.name} mode-{dancer.mode.name}"
    role="img"
    tabindex="-1"
    aria-label={description()}
    on.pointerdown={press(event)}
    on.pointermove={move(event)}
    on.mount={await animate(element)}
  ></canvas>
  <div id="room"></div>
}
