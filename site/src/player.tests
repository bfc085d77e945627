// What the page tests share.
//
// Most of them play the Gatehouse, which starts like this. A letter is a room, ^ is a stair, o is
// an opening, and a capital is the tenant Ada, Bo, Cleo, Dev or Esme.
//
//     Lobby             Coral             Teal
//     b  b^ b  b  b     b  bo b  b^ b     a  ao a  a  a
//     b  b  bA b  b     a  a  a  b  b^    a^ a  aD a^ a
//     b  b  b  b  b     a  aB a  bC b     a  a  a  b  b
//     a  a^ a  a  a     a  ao a  b  b     b  bo bE b  b^
//     a  a  a  a  a     a  a  a  bo b     b  b  b  b  b
//
// Teal belongs straight above the lobby. Coral goes on top, mirrored and then turned
// counterclockwise.
import json
import test_tabs { BrowserTab, css, open_blank_tab, open_tab }
import ./game { Game }
import ./names { floor_name }
import ./progress { Progress }
import ./rules/assembly { Assembly }
import ./viewpoint { Viewpoint }

// The floors' names in one view, as "Lobby Coral Teal". It's empty while the other view is shown.
pub fn ground_up(tab: BrowserTab, shown: Viewpoint = :stack) -> Text {
  match shown {
    :stack => tab.texts(css(".storey h2")).reversed().join(" ")
    :plans => tab.texts(css(".board h2")).join(" ")
  }
}

pub fn chosen(tab: BrowserTab) -> Text { tab.texts(css(".chosen h2")).join(" ") }

pub fn tower_name(tab: BrowserTab) -> Text { tab.texts(css(".desk h2")).join(" ") }

// The bolts that are in, by their buttons and in the page's order, as "Teal from Coral".
pub fn bolts(tab: BrowserTab) -> List<Text> {
  labels = tab.screen().split_text("[Unbolt ").list()[1..].map(rest => Text(rest.cut(']').0))
  expect tab.count(css(".bolted")) == labels.size
  labels
}

pub fn figures(tab: BrowserTab) -> List<Text> { tab.texts(css(".figures li")) }

pub fn stranded_names(tab: BrowserTab) -> List<Text> { tab.texts(css(".roll .stranded li")) }

pub fn free_names(tab: BrowserTab) -> List<Text> { tab.texts(css(".roll .free li")) }

// The certificate's earned lines as they're shown, without the words that are only for a screen
// reader.
pub fn merits(tab: BrowserTab) -> List<Text> {
  tab.texts(css(".report li:has(.earned) > [aria-hidden]"))
}

// How many stars are drawn for a tower in the street.
pub fn stars_of(tab: BrowserTab, name: Str) -> Int {
  tab.count(css("[aria-label^='{name}'] .earned"))
}

pub fn solve_gatehouse(tab: BrowserTab) {
  tab.click("Move Teal down")
  tab.click("Mirror Coral")
  tab.click("Turn Coral counterclockwise")
}

// From the ground up, its floors are Lobby, Coral, Teal, Plum, Moss, Sky and Rose.
pub fn open_folly(shown: Viewpoint = :stack) -> BrowserTab {
  tab = open_tab("/")
  tab.click("All towers")
  tab.click("Escher's Folly")
  if shown == :plans { tab.click("Plans") }
  tab
}

// Calls the inspector, and goes straight to the report.
pub fn inspect(tab: BrowserTab) {
  tab.click("Call the inspector")
  tab.click("Skip to the verdict")
}

// The game with its floors laid as in its own solution, which counts as this many moves.
pub fn solved(take game: Game, moves: Int = 1) -> Game {
  for _ in 0..moves { game.rearrange(Assembly(game.puzzle.solution)) }
  game
}

pub fn save_of(game: Game, shows_stranded: Bool = true) -> Text {
  var kept = Progress()
  kept.show_stranded(shows_stranded)
  kept.take_note(game)
  json.encode(kept)
}

// The Gatehouse, solved by eye in this many moves.
pub fn solved_save(moves: Int) -> Text { save_of(solved(Game(0), moves), shows_stranded: false) }

pub fn saved_text(tab: BrowserTab) -> Text? { tab.stored(:local, "progress") }

// This fails on a save that the page would have to mend.
pub fn saved_game(tab: BrowserTab) -> Game {
  json.decode<Progress>(saved_text(tab) else panic("nothing is saved")).game
}

pub fn is_mirrored(tab: BrowserTab, floor: Str) -> Bool {
  placed = saved_game(tab).puzzle.tower.stack.first_where(it => floor_name(it.id) == floor)
  placed?.pose.is_mirrored else panic("there's no such floor")
}

// The tab hears of this as another tab's save, unless it's told nothing, as a frozen one is.
pub fn store_save(tab: BrowserTab, save: Text?, is_heard: Bool = true) {
  tab.store(:local, "progress", save, is_heard)
}

pub fn open_save(save: Str) -> BrowserTab {
  tab = open_blank_tab()
  store_save(tab, Text(save))
  tab.visit("/")
  tab
}

// Changes some text in the save, as a person might by hand, and reloads the page.
pub fn edit_save(tab: BrowserTab, from: Str, to: Str) {
  save = saved_text(tab) else panic("nothing is saved")
  expect save.contains(from)
  store_save(tab, save.replace(from, to))
  tab.reload()
}
