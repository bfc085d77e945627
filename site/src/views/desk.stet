// The panel that names the tower, and has the buttons that aren't any one floor's.
import icons { Icon }
import ../advice
import ../dialogs
import ../focus
import ../inspection
import ../play
import ../state
import ../viewpoint { Viewpoint }
import ./picker

pub view Desk() {
  <header class="desk">
    <h1>"The Twisting Tower"</h1>
    <p class="pitch">
      "Turn, mirror and restack the floors until stairs meet openings, and every tenant can walk to the street."
    </p>
    <hgroup>
      <p>
        if state.game.number is some(number) {
          "No. {number + 1} Spiral Street"
        } else {
          "Off the map"
        }
      </p>
      <h2 tabindex="-1" autofocus={focus.belongs_on_name} on.blur={focus.unpark()}>
        {state.game.name()}
      </h2>
    </hgroup>
    <ul class="figures">
      <li>{state.tower.height().with_noun("floor", "floors")}</li>
      <li>{state.game.moves.with_noun("move", "moves")}</li>
    </ul>
    <Viewpoints/>
    <div class="dock"><Tools/><MainButton/></div>
    <nav>
      <button class="ghost" aria-label="All towers" on.click={dialogs.open_all_towers()}>
        <Icon name={icons.building_2}/><span>"All towers"</span>
      </button>
      <button class="ghost" aria-label="How to play" on.click={dialogs.open_help()}>
        <Icon name={icons.circle_question_mark}/><span>"How to play"</span>
      </button>
    </nav>
  </header>
}

view Viewpoints() {
  <div class="segmented viewpoints" role="group" aria-label="View">
    for choice in Viewpoint.all {
      <button
        aria-pressed={choice == viewpoint.shown}
        disabled={not viewpoint.can_choose}
        on.click={viewpoint.choose(choice)}
      >
        <Icon name={if choice == :stack { icons.layers } else { icons.layout_grid }}/>
        {choice.label}
      </button>
    }
  </div>
}

view Tools() {
  <div class="tools">
    <button disabled={not play.can_undo} on.click={play.undo_move()}>
      <Icon name={icons.undo_2}/>"Undo"
    </button>
    <button disabled={not play.can_redo} on.click={play.redo_move()}>
      <Icon name={icons.redo_2}/>"Redo"
    </button>
    <button
      disabled={not state.can_move}
      data-tip="Puts one floor right"
      on.click={play.take_hint()}
    >
      <Icon name={icons.lightbulb}/>"Hint"
    </button>
  </div>
}

table Step | label: Str            | note: Str {
  call     | "Call the inspector"  | "If anyone is stranded, you get one more floor."
  skip     | "Skip to the verdict" | "Everyone is heading for the door."
  go_on    | "Next tower"          | "This one has its certificate."
}

// One button does whatever comes next, so that it keeps the focus from step to step.
view MainButton() {
  live step: Step = if inspection.is_walking {
    :skip
  } else if state.game.is_passed {
    :go_on
  } else {
    :call
  }

  fn take_step(event: PointerEvent) {
    // The second half of a double click was meant for the step before.
    if event.click_count > 1 { return }
    match @step {
      :call => play.call_inspector()
      :skip => inspection.skip()
      :go_on => picker.go_on()
    }
  }

  <div class="call">
    // A held Enter would otherwise fail one inspection after another.
    <button
      class="primary"
      on.click={take_step(event)}
      on.keydown={if event.repeat and event.key == "Enter" { event.prevent_default() }}
      on.blur={focus.note(:main_button_left(calls_inspector: @step == :call))}
    >
      <Icon name={icon_for(@step)}/>
      {@step.label}
    </button>
    <small role="status" class.advice={advice.text is not none}>
      {advice.text else @step.note}
    </small>
  </div>
}

table icon_for(step: Step) -> icons.Drawing {
  :call  => icons.bell_ring
  :skip  => icons.fast_forward
  :go_on => icons.arrow_right
}
