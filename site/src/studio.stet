// The page's state: the design, and the gesture that's changing it.
import storage
import extra/undo { History }
import widgets/dialog
import widgets/toasts
import ./design { Change, Design, most_feathers }
import ./dye { Dye }
import ./gesture { Gesture, Tool }
import ./point { Point }
import ./samples { sample_design }

pub var tool = Tool.draw
pub var dye = Dye.flamingo
var history = History<Design>.new(max_steps: 200)
var gesture: Gesture? = none
var in_hand_id = 0
pub var was_too_short = false

// Counts each Undo, Redo, Clear, Move and Pluck, after which the view may come in.
pub var cues_to_come_in = 0

live saved = storage.slot(
  "design",
  sample_design(),
  from_text: Design.parse,
  on.outside_change: start_afresh(),
)

live design = @saved.value

// The samples stand in for a design that can't be read, or that was erased while the page was open.
var was_changed_outside = false
live is_design_lost = @saved.found is none and (@saved.is_unreadable or @was_changed_outside)

// The toast goes when this task is stopped, which is once the table has been changed.
task tell_of_lost_design {
  run while @is_design_lost

  message = "Your saved design couldn't be read, so these are the samples."
  _ = await toasts.show_with_button(message, "OK", kind: :warning, duration: 0s)
}

// The design as it looks now, with any gesture that's under way.
pub live shown = @gesture?.design else @design
pub live stub = @gesture.map(it => it.stub()) else []
pub live is_empty = @shown.feathers.is_empty()
pub live arrangement = @design.arrangement()
pub live feathers_in_fan = @arrangement.size() - @arrangement.ids_in(:aside).size
pub live is_automatic = @design.by_hand is none
pub live can_undo = @history.can_undo()
pub live can_redo = @history.can_redo()

// The feather that was last pointed at or worked on, or else the top one.
pub live in_hand = @shown.find(@in_hand_id) else @shown.feathers.last()

pub fn choose_tool(chosen: Tool) {
  @tool = chosen
  @was_too_short = false
}

pub fn choose_dye(chosen: Dye) {
  @dye = chosen
  if @tool != :copy { choose_tool(:draw) }
}

pub fn hover(at: Point) {
  if @shown.feather_at(at) is some(feather) { @in_hand_id = feather.id }
}

pub fn press(at: Point, time: F64, pixel: F64) {
  (chosen, on_table) = (@tool, @design)
  if on_table.is_full()
      and (chosen == :draw or (chosen == :copy and on_table.feather_at(at) is not none)) {
    toasts.show("The table holds {most_feathers} feathers. Pluck one to make room.")
    return
  }

  @gesture = Gesture(on_table, chosen, @dye, at, time, pixel)
  @was_too_short = false
  if chosen == :copy and @gesture?.subject is some(id) { @in_hand_id = id } else { hover(at) }
}

pub fn drag(to: Point, time: F64) {
  if edit @gesture is some(gesture) { gesture.extend(to, time) }
  if @gesture?.subject is some(id) { @in_hand_id = id }
}

pub fn release() {
  @was_too_short = not @stub.is_empty()
  ended = @gesture.take() else return
  keep(ended.design, may_view_come_in: ended.tool is :move | :pluck)
}

pub fn cancel() { @gesture = none }

pub fn arrange(change: Change) { keep(@design.arranged(change)) }

pub action ask_to_clear() {
  skip if running

  // A gesture that went on behind the question would make its count wrong.
  release()
  asked_about = copy @design
  is_sure = await dialog.confirm(
    "Clear {asked_about.feathers.size.with_noun("feather", "feathers")} from the table?",
    detail: "You can undo this until the page is closed or reloaded.",
    accept: "Clear",
    is_destructive: true,
  )

  // News of another tab's change may still be on its way.
  @saved.read_again()
  if is_sure and @design == asked_about { clear() }
}

pub fn clear() { keep(Design(), may_view_come_in: true) }

// Makes a change one step of the history, unless nothing has changed.
fn keep(changed: Design, may_view_come_in: Bool = false) {
  if changed == @design { return }
  @history.record(@design)
  show(changed, may_view_come_in)
}

// A gesture that's under way began on the old design, so it can't go on.
fn show(changed: Design, may_view_come_in: Bool) {
  @gesture = none
  if may_view_come_in { @cues_to_come_in += 1 }
  @saved.set(changed)
}

// After another tab has saved, finishing a gesture, undoing or clearing here would erase its work.
fn start_afresh() {
  @gesture = none
  @history.clear()
  ask_to_clear.stop()
  @was_changed_outside = true
}

// In the middle of a gesture, this takes back just that gesture.
pub fn step_back() {
  if @gesture.take() is not none { return }
  var earlier = copy @design
  if @history.undo(edit earlier) { show(earlier, may_view_come_in: true) }
}

pub fn step_forward() {
  var later = copy @design
  if @history.redo(edit later) { show(later, may_view_come_in: true) }
}
