// The canvas, with its pointer and its frames.
import browser
import ./camera { Camera }
import ./point { Point }
import ./pose { Air }
import ./scene { Scene }
import ./studio

// Only the pointer that began a gesture can go on with it, so a resting palm does no harm.
var pointer_id: Int? = none

fn point_of(event: PointerEvent) -> Point {
  Camera(Point { x: event.width, y: event.height }).to_table(Point { x: event.x, y: event.y })
}

fn press(event: PointerEvent) {
  if event.button != 0 or (@pointer_id is some(id) and id != event.id) { return }
  @pointer_id = event.id
  studio.press(point_of(event), event.time_stamp)
}

fn move(event: PointerEvent) {
  if @pointer_id is none { studio.hover(point_of(event)) }
  if @pointer_id == event.id { studio.drag(point_of(event), event.time_stamp) }
}

fn lift(event: PointerEvent, is_canceled: Bool = false) {
  if @pointer_id != event.id { return }
  @pointer_id = none
  if is_canceled { studio.cancel() } else { studio.release() }
}

fn animate(canvas: HTMLCanvasElement) {
  pen = canvas.get_context("2d") else return
  var scene = Scene()
  var last_frame = await Window.next_frame()
  loop {
    now = await Window.next_frame()

    // A hidden tab gets no frames, so a long gap counts as a short one.
    seconds = min(now - last_frame, 100.0) / 1000.0
    last_frame = now
    camera = Camera(Point { x: F64(canvas.client_width), y: F64(canvas.client_height) })
    scene.advance(studio.shown, seconds, breeze(now), camera.scale * window.device_pixel_ratio)
    wipe(pen, camera)
    scene.draw(pen, studio.shown)
  }
}

fn breeze(now: F64) -> Air {
  wants_stillness = Window.matches_media("(prefers-reduced-motion: reduce)")
  Air { seconds: now / 1000.0, drift: if wants_stillness { 0.0 } else { 1.0 } }
}

// Clears the canvas, gives it a pixel for each of the screen's, and sets it to the table's units.
fn wipe(pen: CanvasRenderingContext2D, camera: Camera) {
  size = camera.size * window.device_pixel_ratio
  (width, height) = (size.x.round().to_int_clamped(), size.y.round().to_int_clamped())
  if pen.canvas.width != width or pen.canvas.height != height {
    pen.canvas.width = width
    pen.canvas.height = height
  }

  density = camera.scale * window.device_pixel_ratio
  pen.reset_transform()
  pen.clear_rect(0, 0, width, height)
  pen.set_transform(density, 0, 0, density, width / 2, height / 2)
}

pub view Stage() {
  <canvas
    class="tool-{studio.tool.name}"
    role="img"
    aria-label="A table with {studio.shown.feathers.size.with_noun("feather", "feathers")}"
    on.pointerdown={press(event)}
    on.pointermove={move(event)}
    on.pointerup={lift(event)}
    on.pointercancel={lift(event, is_canceled: true)}
    on.mount={await animate(element)}
  ></canvas>
}
