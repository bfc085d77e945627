// A floor's name and its buttons.
import icons { Icon }
import ../names { floor_name }
import ../rules/grid
import ../state

// A floor's name, between the buttons that move it up and down.
pub view Lift(id: Size, level: Size) {
  name = floor_name(id)
  if level == 0 {
    <h2>{name}</h2>
    return
  }

  <Tool
    label="Move {name} up"
    icon={icons.chevron_up}
    disabled={not state.tower.is_movable(level + 1)}
    on.click={state.shift(id, :up)}
  />
  <h2>{name}</h2>
  <Tool
    label="Move {name} down"
    icon={icons.chevron_down}
    disabled={not state.tower.is_movable(level - 1)}
    on.click={state.shift(id, :down)}
  />
}

pub view Twists(id: Size) {
  name = floor_name(id)

  <Tool
    label="Turn {name} counterclockwise"
    icon={icons.rotate_ccw}
    on.click={state.twist(id, grid.counterclockwise)}
  />
  <Tool
    label="Turn {name} clockwise"
    icon={icons.rotate_cw}
    on.click={state.twist(id, grid.clockwise)}
  />
  <Tool
    label="Mirror {name}"
    icon={icons.flip_vertical_2}
    on.click={state.twist(id, grid.mirrored)}
  />
}

view Tool(label: Str, icon: icons.Drawing, ...button) {
  <button class="icon ghost tool" aria-label={label} data-tip={label} ...><Icon name={icon}/></button>
}
