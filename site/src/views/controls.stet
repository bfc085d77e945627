// A floor's name and its buttons.
import icons { Icon }
import ../attention
import ../names { floor_name }
import ../play
import ../rules/assembly { Way }
import ../rules/grid
import ../state

// A floor's name, between the buttons that move it up and down.
pub view Lift(id: Size, level: Size) {
  name = floor_name(id)

  if level == 0 {
    <h2>{name}</h2>
    return
  }

  <Tool
    label="Move {name} up"
    icon={icons.chevron_up}
    disabled={not can_shift(level, :up)}
    on.click={play.move_floor(id, :shift(:up))}
  />
  <h2>{name}</h2>
  <Tool
    label="Move {name} down"
    icon={icons.chevron_down}
    disabled={not can_shift(level, :down)}
    on.click={play.move_floor(id, :shift(:down))}
  />
}

fn can_shift(level: Size, way: Way) -> Bool {
  state.assembly.can_carry_past(level, state.assembly.level_beyond(level, way))
}

pub view Twists(id: Size, level: Size) {
  name = floor_name(id)
  is_fixed = not state.assembly.is_movable(level)

  <Tool
    label="Turn {name} counterclockwise"
    icon={icons.rotate_ccw}
    disabled={is_fixed}
    on.click={play.move_floor(id, :twist(grid.counterclockwise))}
  />
  <Tool
    label="Turn {name} clockwise"
    icon={icons.rotate_cw}
    disabled={is_fixed}
    on.click={play.move_floor(id, :twist(grid.clockwise))}
  />
  <Tool
    label="Mirror {name}"
    icon={icons.flip_vertical_2}
    disabled={is_fixed}
    on.click={play.move_floor(id, :twist(grid.mirrored))}
  />
}

pub view BoltButton(id: Size, level: Size) {
  (name, below) = (floor_name(id), floor_name(state.tower.stack[level - 1].id))
  is_bolted = state.assembly.is_bolted(level)

  <Tool
    id="bolt-{id}"
    class="bolt"
    class.tight={is_bolted}
    label={if is_bolted { "Unbolt {name} from {below}" } else { "Bolt {name} to {below}" }}
    icon={icons.bolt}
    on.click={
      play.move_floor(id, :toggle_bolt)

      // In the stack, the floor has joined another row, where its button is drawn anew.
      Window.focus("bolt-{id}")
    }
  />
}

// Swaps a floor with the chosen one.
pub view SwapButton(id: Size, level: Size) {
  (name, chosen) = (floor_name(id), floor_name(attention.floor_id))
  has_partner = attention.level != level and attention.level > 0

  <Tool
    label={if has_partner { "Swap {name} with {chosen}" } else { "Swap {name}" }}
    icon={icons.arrow_left_right}
    disabled={not state.can_move or not state.assembly.can_swap(level, attention.level)}
    on.click={play.move_floor(id, :swap_with(attention.level))}
  />
}

// The stack would take a press that slips for the start of a drag, so the pointerdown stops here.
// That's why `Storey`, in stack.stet, also listens for mousedown.
view Tool(label: Str, icon: icons.Drawing, ...button) {
  <button
    class="icon ghost tool"
    aria-label={label}
    data-tip={label}
    on.pointerdown={event.stop_propagation()}
    ...
  >
    <Icon name={icon}/>
  </button>
}
