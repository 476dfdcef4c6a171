// The title, the totals and the commands above the canvas.
import icons { Icon }
import widgets/tabs
import ./dancer { Mode }
import ./keys
import ./picture
import ./studio

pub view TopBar() {
  <header>
    <hgroup>
      <h1>"The Plume Brush"</h1>
      <p id="totals">
        "{studio.shown.feathers.size.with_noun("feather", "feathers")} · "
        "{studio.shown.barb_count().with_commas()} barbs"
      </p>
    </hgroup>
    <tabs.Tabs
      id="modes"
      class="modes"
      aria-label="Views"
      items={Mode.all}
      selected={dancer.mode}
      on.select={dancer.choose_mode(value)}
    >
      view label(mode) { {mode.label} }
    </tabs.Tabs>
    <div class="commands">
      <Command
        label="Undo"
        icon={icons.undo_2}
        disabled={not studio.can_undo}
        on.click={studio.step_back()}
      />
      <Command
        label="Redo"
        icon={icons.redo_2}
        disabled={not studio.can_redo}
        on.click={studio.step_forward()}
      />
      <Command
        label="Clear the table"
        icon={icons.trash_2}
        disabled={studio.is_empty}
        on.click={studio.ask_to_clear()}
      />
      <Command
        label="Save a picture"
        icon={icons.download}
        disabled={studio.is_empty}
        on.click={picture.save()}
      />
      <Command
        label="Shortcuts"
        icon={icons.keyboard}
        class="wide-only"
        on.click={keys.open_help()}
      />
    </div>
  </header>
}

view Command(label: Str, icon: icons.Drawing, ...button) {
  <button class="ghost icon" aria-label={label} data-tip={label} ...><Icon name={icon}/></button>
}
