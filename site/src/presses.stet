// Follows each pointer from its press to its release, in the order of the functions below. It lands
// and lifts anywhere on the page, and in between it may press the canvas and move on it.
import browser
import ./dancer
import ./palms
import ./pointers { Kind, Pointer, Pointers }
import ./stage
import ./studio

var pointers = Pointers()
pub live is_canvas_held = @pointers.holder is not none

// The window's listeners go before those of every part of the page. The canvas calls `press` and
// `move` itself, since that's what has it follow a drag beyond its edges.
pub fn listen(page: HTMLElement) {
  window.on_pointerdown(land, capture: true)
  window.on_pointermove(notice, capture: true)
  window.on_pointerup(release, capture: true)
  window.on_pointercancel(release, capture: true)
  page.on_pointerleave(leave)
  palms.keep_off()
}

fn pointer_of(event: browser.PointerEvent) -> Pointer {
  Pointer { id: event.pointer_id, kind: Kind.from_name(event.pointer_type) else :mouse }
}

// The canvas's events have its own pixels, but only the browser's says which buttons are down.
fn source_of(event: PointerEvent) -> browser.PointerEvent {
  browser.event_of(event.handle)?.as<browser.PointerEvent>() else panic("the browser sent it")
}

fn notice(event: browser.PointerEvent) { palms.notice(@pointers.is_palm(pointer_of(event))) }

// A pen makes a palm of every touch, and drops whatever that was doing.
fn land(event: browser.PointerEvent) {
  pointer = pointer_of(event)
  if pointer.kind == :pen {
    for id in @pointers.fingers { palms.drop_row(id) }
  }

  // The camera holds still for the pen, so this isn't `end_gesture`.
  if @pointers.land(pointer) {
    dancer.let_go()
    studio.cancel()
  }

  notice(event)
  if @pointers.is_palm(pointer) { event.stop_propagation() }
}

pub fn press(event: PointerEvent) {
  if event.button != 0 { return }
  pointer = pointer_of(source_of(event))

  // If this pointer still has the canvas, its last release was never heard.
  if @pointers.free_canvas(pointer) { end_gesture() }
  if not @pointers.give_canvas(pointer) { return }
  match dancer.mode {
    :feathers => studio.press(stage.point_of(event), event.time_stamp, stage.pixel())
    :fan => dancer.take_hold(stage.point_of(event))
  }
}

pub fn move(event: PointerEvent) {
  source = source_of(event)
  pointer = pointer_of(source)

  // A context menu or another window can take a release, and then only the next event tells of it.
  if pointer.kind != :touch and source.buttons == 0 { lift(pointer) }
  if @pointers.is_palm(pointer) or (@pointers.holder is some(holder) and holder != pointer) {
    return
  }

  match dancer.mode {
    :feathers if not @is_canvas_held => studio.hover(stage.point_of(event))
    :feathers => studio.drag(stage.point_of(event), event.time_stamp)
    :fan => dancer.swing(stage.point_of(event), stage.grip())
  }
}

fn release(event: browser.PointerEvent) {
  notice(event)
  lift(pointer_of(event), is_dropped: event.type == "pointercancel")
}

// A pen that slides off the page lifts unheard, and every touch would then be a palm.
fn leave(event: browser.PointerEvent) {
  pointer = pointer_of(event)
  if pointer.kind == :pen { lift(pointer) }
}

fn lift(pointer: Pointer, is_dropped: Bool = false) {
  if @pointers.lift(pointer) { end_gesture(is_dropped: is_dropped) }
}

fn end_gesture(is_dropped: Bool = false) {
  dancer.let_go()
  if is_dropped { studio.cancel() } else { studio.release() }

  // A palm could land before the next frame, and keep the camera waiting.
  stage.reframe()
}
