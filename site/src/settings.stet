// A heading in the panel, and the fields under it.
import ./arrangement { Setting }
import ./studio

table label_of(setting: Setting) -> Str {
  :ribs(_)   => "Ribs"
  :spread(_) => "Spread"
  :length(_) => "Length"
  :fans      => "Fans"
}

table unit_of(setting: Setting) -> Str {
  :spread(_) => "°"
  :length(_) => " cm"
  else       => ""
}

fn name_of(setting: Setting) -> Text {
  match setting {
    :ribs(depth) | :spread(depth) | :length(depth) =>
      "{depth.label} {label_of(setting).lower_ascii()}"
    :fans => label_of(setting)
  }
}

fn refusal_of(setting: Setting) -> Text {
  (least, most) = studio.arrangement.range_of(setting)
  "{label_of(setting)} must be a whole number from {least} to {most}{unit_of(setting)}."
}

pub view Settings(heading: Str, settings: [Setting], children: view() = view() {}) {
  var refused: Setting? = none

  task forget_refusal {
    restart on studio.arrangement

    @refused = none
  }

  fn enter(setting: Setting, typed: Str) {
    number = typed.trim().to_int()
    if number is some(wanted) { studio.arrange(:set(setting, wanted)) }
    @refused = if number == studio.arrangement.value_of(setting) { none } else { setting }
  }

  <div class="heading">
    <h3>{heading}</h3>
    <p role="alert">
      if @refused is some(setting) { {refusal_of(setting)} }
    </p>
  </div>
  <div class="fields">
    for setting in settings key label_of(setting) {
      <label>
        {label_of(setting)}
        <input
          inputmode="numeric"
          autocomplete="off"
          aria-label={name_of(setting)}
          value="{studio.arrangement.value_of(setting)}"
          on.change={enter(setting, value)}
        />
        {unit_of(setting)}
      </label>
    }
    children()
  </div>
}
