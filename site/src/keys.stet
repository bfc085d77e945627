// The game's keys, and what each one does.
import widgets/shortcuts { Command }
import ./attention
import ./dialogs
import ./play
import ./rules/grid
import ./state

pub type Action =
  | above
  | below
  | raise
  | lower
  | turn_left
  | turn_right
  | mirror
  | bolt
  | undo
  | redo
  | help

pub const commands: List<Command<Action>> = [
  Command { id: :above, label: "Choose the floor above", keys: "up" },
  Command { id: :below, label: "Choose the floor below", keys: "down" },
  Command { id: :raise, label: "Move it up", keys: "shift+up" },
  Command { id: :lower, label: "Move it down", keys: "shift+down" },
  Command { id: :turn_left, label: "Turn it counterclockwise", keys: "left" },
  Command { id: :turn_right, label: "Turn it clockwise", keys: "right" },
  Command { id: :mirror, label: "Mirror it", keys: "m" },
  Command { id: :bolt, label: "Bolt or unbolt it", keys: "b" },
  Command { id: :undo, label: "Undo", keys: "mod+z" },
  Command { id: :redo, label: "Redo", keys: "mod+shift+z" },
  Command { id: :help, label: "Show this sheet", keys: "?" },
]

pub fn run(action: Action) {
  match action {
    :above => choose_level(attention.level + 1)
    :below => choose_level(attention.level - 1)
    :raise => play.move_floor(attention.floor_id, :shift(:up))
    :lower => play.move_floor(attention.floor_id, :shift(:down))
    :turn_left => play.move_floor(attention.floor_id, :twist(grid.counterclockwise))
    :turn_right => play.move_floor(attention.floor_id, :twist(grid.clockwise))
    :mirror => play.move_floor(attention.floor_id, :twist(grid.mirrored))
    :bolt => play.move_floor(attention.floor_id, :toggle_bolt)
    :undo => play.undo_move()
    :redo => play.redo_move()
    :help => dialogs.open_help()
  }

  if action is :above | :below | :raise | :lower { attention.scroll_to(attention.floor_id) }
}

fn choose_level(level: Int) {
  if state.tower.stack.get(level) is some(placed) { attention.choose(placed.id) }
}
