// The canvas, with its camera and its frames.
import browser
import ./dancer
import ./fan { extent_of }
import ./framing { Framing }
import ./handle { paint_handle }
import ./layout { Grip, lay_out }
import ./paint { paint_stub }
import ./point { Point }
import ./pose { Air }
import ./presses
import ./scene { Scene }
import ./studio

var framing = Framing()
var cues_seen = 0
live camera = @framing.camera

// This poses every barb, so it's only worked out after a change, and not in each frame.
live must_draw_back = not presses.is_canvas_held and @camera.misses_any(studio.shown)

live fan_extent = extent_of(studio.shown)

// The panel lies over the canvas, since resizing that would move the view of the table.
var covered = Point {}

pub fn grip() -> Grip {
  Grip(@camera, @fan_extent, dancer.whirl, dancer.gathered, covered: @covered)
}

pub fn point_of(event: PointerEvent) -> Point { @camera.to_table(Point { x: event.x, y: event.y }) }

// How many units a pixel of the window covers.
pub fn pixel() -> F64 { 1.0 / @camera.scale }

// The camera only moves between gestures, so the table holds still while it's worked on.
pub fn reframe() {
  if presses.is_canvas_held { return }
  if @cues_seen != studio.cues_to_come_in { @framing.come_in(studio.shown) }
  @cues_seen = studio.cues_to_come_in
  if @must_draw_back { @framing.draw_back(studio.shown) }
}

fn size_of(element: Element) -> Point {
  Point { x: F64(element.client_width), y: F64(element.client_height) }
}

fn measure(canvas: HTMLCanvasElement) {
  size = size_of(canvas)
  if document.get_element_by_id("room") is some(room) { @covered = size - size_of(room) }
  if size != @camera.size { @framing.resize(size, studio.shown) }
  reframe()
}

fn animate(canvas: HTMLCanvasElement) {
  pen = canvas.get_context("2d") else return
  measure(canvas)
  var scene = Scene()
  var last_frame = await Window.next_frame()
  loop {
    now = await Window.next_frame()

    // A hidden tab gets no frames, so a long gap counts as a short one.
    seconds = min(now - last_frame, 100.0) / 1000.0
    last_frame = now
    measure(canvas)
    dancer.advance(seconds)
    draw_frame(pen, edit scene, air_at(now), seconds)
  }
}

fn air_at(now: F64) -> Air {
  drift = if Window.matches_media("(prefers-reduced-motion: reduce)") { 0.0 } else { 1.0 }
  dancer.whirl.stir(Air { seconds: now / 1000.0, drift })
}

fn draw_frame(pen: CanvasRenderingContext2D, edit scene: Scene, air: Air, seconds: F64) {
  placements = lay_out(studio.shown, grip(), air)
  scene.advance(placements, seconds, air, @camera.scale * window.device_pixel_ratio)
  scene.repaint_some(seconds)
  wipe(pen)
  scene.draw(pen, placements)
  paint_stub(pen, studio.stub)
  paint_handle(pen, grip())
}

// Clears the canvas, gives it a pixel for each of the screen's, and sets it to the table's units.
fn wipe(pen: CanvasRenderingContext2D) {
  size = @camera.size * window.device_pixel_ratio
  (width, height) = (size.x.round().to_int_clamped(), size.y.round().to_int_clamped())
  if pen.canvas.width != width or pen.canvas.height != height {
    pen.canvas.width = width
    pen.canvas.height = height
  }

  density = @camera.scale * window.device_pixel_ratio
  pen.reset_transform()
  pen.clear_rect(0, 0, width, height)
  pen.set_transform(density, 0, 0, density, width / 2, height / 2)
}

fn description() -> Text {
  match dancer.mode {
    :feathers => "A table with {studio.shown.feathers.size.with_noun("feather", "feathers")}"
    :fan => "A fan made from {studio.feathers_in_fan.with_noun("feather", "feathers")}"
  }
}

// A press gives the focus to the canvas, which has no ring and which Tab passes by. Otherwise the
// panel around it would take the focus, and show its ring at the next shortcut.
pub view Stage() {
  <canvas
    class="tool-{studio.tool.name} mode-{dancer.mode.name}"
    role="img"
    tabindex="-1"
    aria-label={description()}
    on.pointerdown={presses.press(event)}
    on.pointermove={presses.move(event)}
    on.mount={await animate(element)}
  ></canvas>
  <div id="room"></div>
}
