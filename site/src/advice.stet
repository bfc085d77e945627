// What the last hint said. It lasts until the game next changes.
import ./names { floor_name }

pub var text: Text? = none

pub fn say_solved() { @text = "Everyone can get out already. Call the inspector!" }

pub fn say_placed(id: Size, below_id: Size, bolts_taken: Int) {
  bolts = bolts_taken.with_noun("bolt", "bolts")
  about_bolts = if bolts_taken > 0 { " It took out {bolts}." } else { "" }
  @text = "{floor_name(id)} goes above {floor_name(below_id)}, this way round.{about_bolts}"
}

pub fn clear() { @text = none }
