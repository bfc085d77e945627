// The street of towers to choose from.
import icons { Icon }
import widgets/dialog
import ../design/commissions { Number, commissions }
import ../dialogs
import ../game { Game }
import ../inspection
import ../play
import ../saving
import ../state
import ./elevation { Elevation }
import ./stars { Stars }

// After the last tower, or one that has no number, the player chooses.
pub fn go_on() {
  inspection.close()
  passed = copy state.game
  number = passed.next_number() else {
    dialogs.open_all_towers()
    return
  }

  _ = play.start(Game(number), in_place_of: passed)
}

// Asks first, if that would throw away work, and again if another tab has changed that work.
fn start(game: Game) {
  loop {
    leaving = copy state.game
    if leaving.is_under_way() and not await agrees_to_give_up(leaving) { return }
    if play.start(game, in_place_of: leaving) { break }
  }

  dialogs.close()
}

fn agrees_to_give_up(game: Game) -> Bool {
  await dialog.confirm(
    "Give up on {game.name()}?",
    detail: "Your moves there will be lost.",
    accept: "Give up",
    decline: "Keep working",
  )
}

pub view Picker() {
  <dialog.Dialog class="picker" aria-label="Spiral Street" on.close={dialogs.close()}>
    <header>
      <h2>"Spiral Street"</h2>
      <button class="icon ghost" aria-label="Close" on.click={dialogs.close()}>
        <Icon name={icons.x}/>
      </button>
    </header>
    <p>"Each of these towers has exactly one solution. Its lights come on when it passes."</p>
    <ol>
      for number in 0..commissions.size { <li><Lot number={number}/></li> }
    </ol>
    <footer>
      <span>"Or build one that nobody has seen:"</span>
      for height in [4, 6, 8] {
        <button on.click={await start(Game.surprise(height, Random.below(1_000_000_000)))}>
          "{height} floors"
        </button>
      }
    </footer>
  </dialog.Dialog>
}

view Lot(number: Number) {
  commission = commissions[number]
  best = saving.progress.best_stars(number)
  score = if best is some(stars) { ", {stars.with_noun("star", "stars")}" } else { "" }

  <button
    class="plain lot"
    aria-label="{commission.name}{score}"
    aria-current={state.game.number == number}
    on.click={await start(Game(number))}
  >
    <Elevation floors={commission.brief.height} variety={number} is_lit={best is not none}/>
    <span class="name">"{number + 1}. {commission.name}"</span>
    if best is some(stars) { <Stars count={stars}/> }
  </button>
}
