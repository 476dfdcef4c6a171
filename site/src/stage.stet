// The canvas, with its pointer and its frames.
import browser
import ./camera { Camera }
import ./paint { paint_feather }
import ./point { Point }
import ./pose { resting_pose }
import ./studio

// Only the pointer that began a gesture can go on with it, so a resting palm does no harm.
var pointer_id: Int? = none

fn point_of(event: PointerEvent) -> Point {
  Camera(Point { x: event.width, y: event.height }).to_table(Point { x: event.x, y: event.y })
}

fn press(event: PointerEvent) {
  if event.button != 0 or (@pointer_id is some(id) and id != event.id) { return }
  @pointer_id = event.id
  studio.press(point_of(event), event.time_stamp)
}

fn move(event: PointerEvent) {
  if @pointer_id == event.id { studio.drag(point_of(event), event.time_stamp) }
}

fn lift(event: PointerEvent, is_canceled: Bool = false) {
  if @pointer_id != event.id { return }
  @pointer_id = none
  if is_canceled { studio.cancel() } else { studio.release() }
}

fn animate(canvas: HTMLCanvasElement) {
  pen = canvas.get_context("2d") else return
  loop {
    _ = await Window.next_frame()
    camera = Camera(Point { x: F64(canvas.client_width), y: F64(canvas.client_height) })
    wipe(pen, camera)
    for feather in studio.shown.feathers {
      paint_feather(pen, feather.value, resting_pose(feather.value))
    }
  }
}

// Clears the canvas, gives it a pixel for each of the screen's, and sets it to the table's units.
fn wipe(pen: CanvasRenderingContext2D, camera: Camera) {
  size = camera.size * window.device_pixel_ratio
  (width, height) = (size.x.round().to_int_clamped(), size.y.round().to_int_clamped())
  if pen.canvas.width != width or pen.canvas.height != height {
    pen.canvas.width = width
    pen.canvas.height = height
  }

  density = camera.scale * window.device_pixel_ratio
  pen.reset_transform()
  pen.clear_rect(0, 0, width, height)
  pen.set_transform(density, 0, 0, density, width / 2, height / 2)
}

pub view Stage() {
  <canvas
    role="img"
    aria-label="A table with {studio.shown.feathers.size.with_noun("feather", "feathers")}"
    on.pointerdown={press(event)}
    on.pointermove={move(event)}
    on.pointerup={lift(event)}
    on.pointercancel={lift(event, is_canceled: true)}
    on.mount={await animate(element)}
  ></canvas>
}
