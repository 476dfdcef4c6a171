// The keyboard's shortcuts, and the dialog that lists them.
import widgets/dialog
import widgets/shortcuts { Command }
import ./dancer
import ./gesture { Tool }
import ./studio

type Shortcut = tool(Tool) | fan | whirl | undo | redo | help

const commands: List<Command<Shortcut>> = [
  Command { id: :tool(:draw), label: "Draw", keys: "d" },
  Command { id: :tool(:preen), label: "Preen", keys: "p" },
  Command { id: :tool(:split), label: "Split", keys: "s" },
  Command { id: :tool(:bend), label: "Bend", keys: "b" },
  Command { id: :tool(:move), label: "Move", keys: "m" },
  Command { id: :tool(:copy), label: "Copy", keys: "c" },
  Command { id: :tool(:pluck), label: "Pluck", keys: "x" },
  Command { id: :fan, label: "Gather the fan, or lay it out again", keys: "f" },
  Command { id: :whirl, label: "Whirl the fan", keys: "w" },
  Command { id: :undo, label: "Undo", keys: "mod+z" },
  Command { id: :redo, label: "Redo", keys: "mod+shift+z" },
  Command { id: :help, label: "Show these shortcuts", keys: "?" },
]

var listener = shortcuts.Listener()
var is_help_open = false

pub fn open_help() { @is_help_open = true }

pub fn press(event: KeyEvent) {
  // A dialog keeps its own keys, but the focus can be outside it, as on a toast.
  if studio.ask_to_clear.running { return }
  match @listener.press(event, commands) else return {
    :tool(tool) => {
      if dancer.mode == :fan { dancer.choose_mode(:feathers) }
      studio.choose_tool(tool)
    }
    :fan => dancer.choose_mode(if dancer.mode == :fan { :feathers } else { :fan })
    :whirl => {
      dancer.choose_mode(:fan)
      dancer.flick()
    }
    :undo => studio.step_back()
    :redo => studio.step_forward()
    :help => open_help()
  }
}

pub view Help() {
  if @is_help_open {
    <dialog.Dialog aria-label="Keyboard shortcuts" on.close={@is_help_open = false}>
      <h2>"Keyboard shortcuts"</h2>
      <shortcuts.Sheet commands={commands}/>
      <footer><button on.click={@is_help_open = false}>"Close"</button></footer>
    </dialog.Dialog>
  }
}
