// Keeps a palm from dragging the panel's rows. extra/sortable follows its pointer by itself, and
// keeps a press on a handle from the rest of the page, so these listeners go before it.
import browser
import ./pointers { Kind, Pointer }
import ./stage

pub fn keep_palms_off(panel: HTMLElement) {
  panel.on_pointerdown(event => {
    pointer = Pointer { id: event.pointer_id, kind: Kind.from_name(event.pointer_type) else :mouse }
    stage.land_pointer(pointer)
    if stage.pointers.is_palm(pointer) { event.stop_propagation() }
  }, capture: true)

  // The page never hears a touchend if the pen has sent the touch's row elsewhere meanwhile, so it
  // can't stop the palm's tap on whatever has taken that row's place. A key's click has no count.
  panel.on_mousedown(event => if stage.was_palm_lifted { event.prevent_default() }, capture: true)
  panel.on_click(event => {
    if stage.was_palm_lifted and event.detail > 0 { event.stop_propagation() }
  }, capture: true)

  document.on_pointerdown(event => {
    if event.pointer_type != "pen" { return }
    for id in stage.pointers.fingers { cancel_touch(panel, id) }
  }, capture: true)
}

// This is what a browser sends when it takes a touch away.
action cancel_touch(panel: HTMLElement, id: Int) {
  overlap if running

  _ = await panel.dispatch_event(
    browser.PointerEvent("pointercancel", pointer_id: id, pointer_type: "touch", bubbles: true)
  )
}
