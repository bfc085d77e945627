// The keys, and the dialog that explains them along with the rules.
import widgets/dialog
import widgets/shortcuts { Command }
import ../attention
import ../dialogs
import ../play
import ../rules/grid
import ../state

pub type Action =
  | above
  | below
  | raise
  | lower
  | turn_left
  | turn_right
  | mirror
  | bolt
  | undo
  | redo
  | help

pub const commands: List<Command<Action>> = [
  Command { id: :above, label: "Choose the floor above", keys: "up" },
  Command { id: :below, label: "Choose the floor below", keys: "down" },
  Command { id: :raise, label: "Move it up", keys: "shift+up" },
  Command { id: :lower, label: "Move it down", keys: "shift+down" },
  Command { id: :turn_left, label: "Turn it counterclockwise", keys: "left" },
  Command { id: :turn_right, label: "Turn it clockwise", keys: "right" },
  Command { id: :mirror, label: "Mirror it", keys: "m" },
  Command { id: :bolt, label: "Bolt or unbolt it", keys: "b" },
  Command { id: :undo, label: "Undo", keys: "mod+z" },
  Command { id: :redo, label: "Redo", keys: "mod+shift+z" },
  Command { id: :help, label: "Show this sheet", keys: "?" },
]

pub fn run(action: Action) {
  match action {
    :above => choose_level(attention.level + 1)
    :below => choose_level(attention.level - 1)
    :raise => play.move_floor(attention.floor_id, :shift(:up))
    :lower => play.move_floor(attention.floor_id, :shift(:down))
    :turn_left => play.move_floor(attention.floor_id, :twist(grid.counterclockwise))
    :turn_right => play.move_floor(attention.floor_id, :twist(grid.clockwise))
    :mirror => play.move_floor(attention.floor_id, :twist(grid.mirrored))
    :bolt => play.move_floor(attention.floor_id, :toggle_bolt)
    :undo => play.undo_move()
    :redo => play.redo_move()
    :help => dialogs.open_help()
  }

  if action is :above | :below | :raise | :lower { attention.scroll_to(attention.floor_id) }
}

fn choose_level(level: Int) {
  if state.tower.stack.get(level) is some(placed) { attention.choose(placed.id) }
}

pub view Help() {
  <dialog.Dialog class="help" aria-label="How to play" on.close={dialogs.close()}>
    <h2 tabindex="-1" autofocus>"How to play"</h2>
    <ul>
      <li>
        "Turn and mirror a floor with its round buttons. Drag it in the stack, or use the arrows by its name, to restack it. The lobby stays put."
      </li>
      <li>
        "A stair connects only to an opening in exactly the same cell of the next floor. Then it turns green, and can be walked both ways. A red cross shows where one hits the ceiling."
      </li>
      <li>
        "Nobody can walk through a wall. Ada, who lives off the lobby, always has to climb at least two flights and come down on the other side."
      </li>
      <li>"Some stairs and openings lead nowhere, even in the solution."</li>
      <li>
        "Stack and Plans are two views of the same tower, and switching isn't a move. Plans shows every floor from above, in reading order from the lobby up, with the same buttons and keys."
      </li>
      <li>
        "In Plans, the button with two arrows swaps its floor with the chosen one, as one move, and its floor is then the chosen one. Neither is turned or mirrored. A bolted floor can't be swapped."
      </li>
      <li>
        "Bolt a floor to the one below, and the two turn, mirror and move as one block. A block that includes the lobby is fixed. A hint takes out any bolts that are in its way, and says so."
      </li>
      <li>
        "Call the inspector when everyone can get out. If anyone can't, you get one more floor."
      </li>
      <li>
        "A hint puts one floor right, and costs the star for taking no hints. If everyone can get out already, it only says so. That costs the same star while Solve by eye hides the stranded list, and is free while the list is shown."
      </li>
    </ul>
    <shortcuts.Sheet commands={commands}/>
    <footer><button class="primary" on.click={dialogs.close()}>"Got it"</button></footer>
  </dialog.Dialog>
}
