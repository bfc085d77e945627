// What the inspector hands over when the walk is done.
import widgets/dialog
import ../inspection
import ../names { floor_name, tenant_name }
import ../state
import ./picker

pub view Report() {
  <dialog.Dialog class="report" aria-label="The inspector's report" on.close={inspection.close()}>
    <p class="letterhead">"Office of the Inspector of Stairs"</p>
    if state.game.is_passed { <Certificate/> } else { <Notice/> }
  </dialog.Dialog>
}

view Certificate() {
  <h2 class="stamp passed">"Passed"</h2>
  <p>"All {state.everyone.size} tenants reached the street."</p>
  <footer>
    <button on.click={inspection.close()}>"Admire it"</button>
    <button class="primary" autofocus on.click={picker.go_on()}>"Next tower"</button>
  </footer>
}

view Notice() {
  stranded = state.stranded.map(person => person.id).sorted().map(tenant_name)

  // The tower on the screen is still the one that was inspected.
  new_floor = state.game.puzzle.tower.stack.get(state.tower.height())

  <h2 class="stamp failed">"Failed"</h2>
  <p>"{stranded.size.with_noun("tenant", "tenants")} couldn't reach the street:"</p>
  <p class="names">{stranded.join(", ")}</p>
  <p class="order">
    if new_floor is some(placed) {
      "By order, the tower gets one more floor, named {floor_name(placed.id)}. It's delivered to the top, but may belong lower down. There's still a way to get everyone out."
    } else {
      "No new floor would leave the tower solvable, so you're let off with a warning."
    }
  </p>
  <footer>
    <button class="primary" autofocus on.click={inspection.close()}>"Back to work"</button>
  </footer>
}
