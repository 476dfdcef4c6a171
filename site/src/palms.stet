// Keeps a palm from pressing, dragging or scrolling anything. presses.stet says which touches are
// palms.
import browser

var is_palm_acting = false
var touched: List<Element> = []

// This listens on the window, so that it goes before every part of the page.
pub fn keep_off() {
  window.on_touchstart(event => {
    stop_if_palm(event)
    @touched = event.touches.filter_map(touch => touch.target.as<Element>())
  }, capture: true, passive: false)
}

// A touch event doesn't name its pointer, but it comes just after that pointer's own event.
pub fn notice(is_palm: Bool) { @is_palm_acting = is_palm }

// This stops the scrolling, or the tap's focus and click, that would follow the event.
fn stop_if_palm(event: TouchEvent) {
  if @is_palm_acting and event.cancelable { event.prevent_default() }
}

// A touch's events go to the element that it landed on, even once that has left the page and
// nothing else can hear them. Its tap would then go to whatever has taken that element's place.
task follow_touches {
  restart on @touched

  for element in @touched {
    element.on_touchmove(stop_if_palm, passive: false)
    element.on_touchend(stop_if_palm)
  }
}

// extra/sortable follows a row's drag by itself, so this sends it what a browser does when it takes
// a touch away.
pub action drop_row(touch_id: Int) {
  overlap if running

  panel = document.get_element_by_id("panel") else return
  _ = await panel.dispatch_event(
    browser.PointerEvent(
      "pointercancel",
      pointer_id: touch_id,
      pointer_type: "touch",
      bubbles: true,
    )
  )
}
