// The panel that names the tower, and has the buttons that aren't any one floor's.
import icons { Icon }
import ../design/commissions { commissions }
import ../state

pub view Desk() {
  live number = state.game.number

  <header class="desk">
    <h1>"The Twisting Tower"</h1>
    <p class="pitch">
      "Turn, mirror and restack the floors until stairs meet openings, and every tenant can walk to the street."
    </p>
    <hgroup>
      <p>"No. {@number + 1} Spiral Street"</p>
      <h2>{commissions[@number].name}</h2>
    </hgroup>
    <ul class="figures">
      <li>{state.tower.height().with_noun("floor", "floors")}</li>
      <li>{state.game.moves.with_noun("move", "moves")}</li>
    </ul>
    <div class="tools">
      <button disabled={not state.history.can_undo()} on.click={state.undo_move()}>
        <Icon name={icons.undo_2}/>"Undo"
      </button>
      <button disabled={not state.history.can_redo()} on.click={state.redo_move()}>
        <Icon name={icons.redo_2}/>"Redo"
      </button>
    </div>
  </header>
}
