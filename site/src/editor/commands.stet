// The keyboard's shortcuts, and the help that lists them.
import page
import widgets/dialog
import widgets/shortcuts { Command }
import ./player
import ./project
import ./selection
import ./tools

type Action =
  | play
  | back
  | forward
  | draw
  | adjust
  | next
  | previous
  | revisit
  | remove
  | cancel
  | undo
  | redo
  | help

const commands: List<Command<Action>> = [
  Command { id: :play, label: "Play or pause", keys: "space" },
  Command { id: :back, label: "Back a frame", keys: "," },
  Command { id: :forward, label: "Forward a frame", keys: "." },
  Command { id: :draw, label: "Draw", keys: "d" },
  Command { id: :adjust, label: "Adjust", keys: "a" },
  Command {
    id: :next,
    label: "Select the next stop, bend or dot, for the arrow keys to move",
    keys: "n",
  },
  Command { id: :previous, label: "Select the one before", keys: "p" },
  Command { id: :revisit, label: "Return to the selected stop", keys: "r" },
  Command { id: :remove, label: "Remove the selected stop or bend", keys: "delete" },
  Command { id: :cancel, label: "Cancel a drag, or select nothing", keys: "escape" },
  Command { id: :undo, label: "Undo", keys: "mod+z" },
  Command { id: :redo, label: "Redo", keys: "mod+shift+z" },
  Command { id: :help, label: "Help", keys: "?" },
]

// A Mac's delete key is Backspace, which the help needn't list twice.
const aliases: List<Command<Action>> = [Command { id: :remove, label: "Remove", keys: "backspace" }]

var listener = shortcuts.Listener()
var is_helping = false

pub fn show_help() { @is_helping = true }

// No key may reach the trek behind a menu. A dialog shuts off the rest of the page by itself.
pub fn is_menu_open() -> Bool { page.exists("[role=menu]") }

pub fn press(event: KeyEvent) {
  if is_menu_open() { return }
  pressed = @listener.press(event, commands + aliases) else return
  match pressed {
    :play => player.toggle()
    :back => player.seek(player.frame - 1)
    :forward => player.seek(player.frame + 1)
    :draw => tools.choose(:draw)
    :adjust => tools.choose(:adjust)
    :next => tools.select_next(1)
    :previous => tools.select_next(-1)
    :revisit => tools.return_to_selected()
    :remove => tools.remove_selected()
    :cancel => if tools.gesture is :idle { selection.clear() } else { tools.cancel() }
    :undo => project.undo_change()
    :redo => project.redo_change()
    :help => show_help()
  }
}

pub view Help() {
  if not @is_helping { return }
  <dialog.Dialog aria-label="Help" on.close={@is_helping = false}>
    <h2>"From a route to a film"</h2>
    <ol>
      <li>
        <b>"Draw."</b>
        " Each stroke or click adds a leg and a stop. End on an earlier stop to return to it. Or open a GPX file."
      </li>
      <li><b>"Name the stops,"</b>" and enter their heights and the days that they’re reached."</li>
      <li>
        <b>"Stretch a clip"</b>
        " by its edge. It’s then held, and the others share what’s left of the forty seconds."
      </li>
      <li><b>"Check the names."</b>" Any that has no clear space is reported above the map."</li>
      <li><b>"Export"</b>" the video, as a WebM file."</li>
    </ol>
    <shortcuts.Sheet commands={commands}/>
    <footer><button on.click={@is_helping = false}>"Close"</button></footer>
  </dialog.Dialog>
}
