// A heading in the panel, and the fields under it.
import widgets/toasts
import ./arrangement { Setting }
import ./studio

table label_of(setting: Setting) -> Str {
  :ribs(_)   => "Ribs"
  :spread(_) => "Spread"
  :length(_) => "Length"
  :fans      => "Fans"
}

table unit_of(setting: Setting) -> Str {
  :spread(_) => "°"
  :length(_) => " cm"
  else       => ""
}

fn name_of(setting: Setting) -> Text {
  match setting {
    :ribs(depth) | :spread(depth) | :length(depth) =>
      "{depth.label} {label_of(setting).lower_ascii()}"
    :fans => label_of(setting)
  }
}

fn refusal_of(setting: Setting, name: Str) -> Text {
  (least, most) = studio.arrangement.range_of(setting)
  "{name} must be a whole number from {least} to {most}{unit_of(setting)}."
}

// The note by a heading may be out of sight, or go with the very press that left its field. So the
// ranges are in a toast too. They share one, since a pile of toasts would cover the controls.
var ranges_to_read = Map<Setting, Text>()

fn give_range(setting: Setting) {
  @ranges_to_read[setting] = refusal_of(setting, name_of(setting))
  show_ranges()
}

fn withdraw_range(setting: Setting) {
  if @ranges_to_read.swap_remove(setting) is not none { show_ranges() }
}

action show_ranges() {
  restart if running

  if @ranges_to_read.is_empty() { return }
  message = @ranges_to_read.values().join(" ")
  _ = await toasts.show_with_button(message, "OK", kind: :warning, duration: 10s)
  @ranges_to_read.clear()
}

pub view Settings(heading: Str, settings: [Setting], children: view() = view() {}) {
  var refused: Setting? = none

  task forget_refusal {
    restart on studio.arrangement

    @refused = none
  }

  fn enter(setting: Setting, typed: Str) {
    number = typed.trim().to_int()
    if number is some(wanted) { studio.arrange(:set(setting, wanted)) }
    @refused = if number == studio.arrangement.value_of(setting) { none } else { setting }
    if @refused is none { withdraw_range(setting) } else { give_range(setting) }
  }

  <div class="heading">
    <h3>{heading}</h3>
    <p class="refusal">
      if @refused is some(setting) { {refusal_of(setting, label_of(setting))} }
    </p>
  </div>
  <div class="fields">
    for setting in settings key label_of(setting) {
      <label>
        {label_of(setting)}
        <input
          inputmode="numeric"
          autocomplete="off"
          aria-label={name_of(setting)}
          value="{studio.arrangement.value_of(setting)}"
          on.change={enter(setting, value)}
        />
        {unit_of(setting)}
      </label>
    }
    children()
  </div>
}
