// How to play, which gives the rules and lists the keys.
import widgets/dialog
import widgets/shortcuts
import ../dialogs
import ../keys

pub view Help() {
  <dialog.Dialog class="help" aria-label="How to play" on.close={dialogs.close()}>
    <h2 tabindex="-1" autofocus>"How to play"</h2>
    <ul>
      <li>
        "Turn and mirror a floor with its round buttons. Drag it in the stack, or use the arrows by its name, to restack it. The lobby stays put."
      </li>
      <li>
        "A stair connects only to an opening in exactly the same cell of the next floor. Then it turns green, and can be walked both ways. A red cross shows where one hits the ceiling."
      </li>
      <li>
        "Nobody can walk through a wall. Ada, who lives off the lobby, always has to climb at least two flights and come down on the other side."
      </li>
      <li>"Some stairs and openings lead nowhere, even in the solution."</li>
      <li>
        "Stack and Plans are two views of the same tower, and switching isn't a move. Plans shows every floor from above, in reading order from the lobby up, with the same buttons and keys."
      </li>
      <li>
        "In Plans, the button with two arrows swaps its floor with the chosen one, as one move, and its floor is then the chosen one. Neither is turned or mirrored. A bolted floor can't be swapped."
      </li>
      <li>
        "Bolt a floor to the one below, and the two turn, mirror and move as one block. A block that includes the lobby is fixed. A hint takes out any bolts that are in its way, and says so."
      </li>
      <li>
        "Call the inspector when everyone can get out. If anyone can't, you get one more floor."
      </li>
      <li>
        "A hint puts one floor right, and costs the star for taking no hints. If everyone can get out already, it only says so. That costs the same star while Solve by eye hides the stranded list, and is free while the list is shown."
      </li>
    </ul>
    <shortcuts.Sheet commands={keys.commands}/>
    <footer><button class="primary" on.click={dialogs.close()}>"Got it"</button></footer>
  </dialog.Dialog>
}
