// The controls below the canvas.
import colors
import icons { Icon }
import ./dancer
import ./dye { Dye }
import ./gesture { Tool }
import ./panel
import ./studio

table icon_of(tool: Tool) -> icons.Drawing {
  :draw  => icons.feather
  :preen => icons.pointer
  :split => icons.split
  :bend  => icons.spline
  :move  => icons.move
  :copy  => icons.copy_icon
  :pluck => icons.eraser
}

table hint_for(tool: Tool) -> Str {
  :draw  => "Draw from base to tip: quickly for a sleek quill, slowly for an ostrich plume."
  :preen => "Stroke toward the tip to zip the barbs together, or backward to ruffle them."
  :split => "Tap a vane, or drag along it, to pull its hooks apart."
  :bend  => "Pull a feather aside by its tip, and watch gaps open where the bend is tightest."
  :move  => "Drag a feather to lay it somewhere else, on top of the others."
  :copy  => "Choose a dye, and tap a feather to lay a copy of it in that dye."
  :pluck => "Tap a feather to take it off the table."
}

fn hint() -> Str {
  match dancer.mode {
    :feathers if studio.is_empty and studio.tool != :draw =>
      "The table is bare. Choose Draw to grow a feather."
    :feathers if studio.was_too_short => "Press and drag a longer line, and it will grow barbs."
    :feathers => hint_for(studio.tool)
    :fan if studio.is_empty => "A fan needs feathers. Go back to Feathers, and draw a few."
    :fan if studio.feathers_in_fan == 0 => "Every feather is set aside. Send one to a tier."
    :fan => "Drag the fan to wave it, or fling it round to see it flutter."
  }
}

pub view Dock() {
  <footer class="dock" class.beside-panel={dancer.mode == :fan and panel.is_open}>
    <p id="hint" role="status">{hint()}</p>
    <div class="trays">
      if dancer.mode == :fan {
        <button
          class="plain whirl"
          disabled={studio.feathers_in_fan == 0}
          on.click={dancer.flick()}
        >
          <Icon name={icons.wind}/>"Whirl"
        </button>
        <button
          class="plain pill fold"
          aria-expanded={panel.is_open}
          on.click={panel.fold_or_unfold()}
        >
          <Icon name={icons.sliders_horizontal}/>"Arrange"
        </button>
      } else {
        <div class="tray" role="group" aria-label="Tools">
          for tool in Tool.all { <ToolButton tool={tool}/> }
        </div>
        <div class="tray dyes" role="group" aria-label="Dyes">
          for dye in Dye.all { <Swatch dye={dye}/> }
        </div>
      }
    </div>
  </footer>
}

view ToolButton(tool: Tool) {
  <button class="plain tool" aria-pressed={studio.tool == tool} on.click={studio.choose_tool(tool)}>
    <Icon name={icon_of(tool)}/>{tool.label}
  </button>
}

view Swatch(dye: Dye) {
  <button
    class="plain swatch"
    aria-label={dye.label}
    aria-pressed={studio.dye == dye}
    data-tip={dye.label}
    on.click={studio.choose_dye(dye)}
  >
    <svg
      viewBox="-10 -10 20 20"
      aria-hidden="true"
      style.--base="{css_color(dye.base)}"
      style.--middle="{css_color(dye.middle)}"
      style.--tip="{css_color(dye.tip)}"
    >
      match dye.marking {
        :plain => {}
        :bars => <path
          d="M-10-7 0-4 10-7M-10 0 0 3 10 0"
          fill="none"
          stroke="{css_color(dye.ink)}"
          stroke-width="2"
        />
        :eye => <circle r="4" fill="{css_color(dye.ink)}" stroke="#c07a2c" stroke-width="2.5"/>
        :spots => <path
          d="M-4-4h0M4-4h0M0 0h0M-4 4h0M4 4h0"
          stroke="{css_color(dye.ink)}"
          stroke-width="2.5"
          stroke-linecap="round"
        />
        :dipped => <path d="M-10-10H10V1L0-3-10 1z" fill="{css_color(dye.ink)}"/>
      }
    </svg>
  </button>
}

fn css_color(hex: Int) -> colors.Color {
  colors.parse("#{hex.hex(6)}") else panic("a dye's color has six hex digits")
}
