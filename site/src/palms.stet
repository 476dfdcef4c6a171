// Keeps a palm from pressing, dragging or scrolling anything. These listeners are on the window, so
// that they go before those of every part of the page.
import browser
import ./pointers { Kind, Pointer }
import ./stage

// A touch event doesn't name its pointer, but it comes just after that pointer's own event.
var is_palm_acting = false
var touched: List<Element> = []

pub fn keep_palms_off() {
  window.on_pointerdown(land, capture: true)
  window.on_pointermove(notice, capture: true)
  window.on_pointerup(lift, capture: true)
  window.on_pointercancel(lift, capture: true)
  window.on_touchstart(event => {
    stop_if_palm(event)
    @touched = event.touches.filter_map(touch => touch.target.as<Element>())
  }, capture: true, passive: false)
}

fn pointer_of(event: browser.PointerEvent) -> Pointer {
  Pointer { id: event.pointer_id, kind: Kind.from_name(event.pointer_type) else :mouse }
}

fn notice(event: browser.PointerEvent) {
  @is_palm_acting = stage.pointers.is_palm(pointer_of(event))
}

fn land(event: browser.PointerEvent) {
  pointer = pointer_of(event)

  // extra/sortable follows its pointer by itself, so it has to be told that a touch is over.
  if pointer.kind == :pen and document.get_element_by_id("panel") is some(panel) {
    for id in stage.pointers.fingers { cancel_touch(panel, id) }
  }

  stage.land(pointer)
  notice(event)
  if @is_palm_acting { event.stop_propagation() }
}

fn lift(event: browser.PointerEvent) {
  notice(event)
  stage.lift(pointer_of(event), is_canceled: event.type == "pointercancel")
}

// This stops the scrolling, or the tap's focus and click, that would follow the event.
fn stop_if_palm(event: TouchEvent) {
  if @is_palm_acting and event.cancelable { event.prevent_default() }
}

// A touch's events go to the element that it landed on, even once that has left the page and
// nothing else can hear them. Its tap would then go to whatever has taken that element's place.
task follow_touches {
  restart on @touched

  for element in @touched {
    element.on_touchmove(stop_if_palm, passive: false)
    element.on_touchend(stop_if_palm)
  }
}

// This is what a browser sends when it takes a touch away.
action cancel_touch(panel: Element, id: Int) {
  overlap if running

  _ = await panel.dispatch_event(
    browser.PointerEvent("pointercancel", pointer_id: id, pointer_type: "touch", bubbles: true)
  )
}
