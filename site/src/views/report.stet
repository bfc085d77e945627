// What the inspector hands over when the walk is done.
import widgets/dialog
import ../game { Merit }
import ../names { floor_name, tenant_name }
import ../play
import ../state
import ./picker
import ./stars { Star }

pub view Report() {
  <dialog.Dialog class="report" aria-label="The inspector's report" on.close={play.close_report()}>
    <p class="letterhead">"Office of the Inspector of Stairs"</p>
    if state.game.is_passed { <Certificate/> } else { <Notice/> }
  </dialog.Dialog>
}

view Certificate() {
  <h2 class="stamp passed">"Passed"</h2>
  <p class="names">{state.game.name()}</p>
  <p>"All {state.everyone.size} tenants reached the street."</p>
  <ul>
    for merit in Merit.all {
      is_earned = state.game.has(merit)
      verdict = if is_earned { "earned" } else { "missed" }
      <li class.missed={not is_earned}>
        <Star is_earned={is_earned}/>
        <span aria-hidden="true">
          if is_earned { {merit.label} } else { <s>{merit.label}</s> }
        </span>
        // This has the whole line, so that a screen reader doesn't stop before the verdict.
        <span class="sr-only">"{merit.label}, {verdict}"</span>
      </li>
    }
  </ul>
  <footer>
    <button on.click={play.close_report()}>"Admire it"</button>
    <button class="primary" autofocus on.click={picker.go_on()}>"Next tower"</button>
  </footer>
}

view Notice() {
  stranded = state.stranded.map(person => person.id).sorted().map(tenant_name)

  <h2 class="stamp failed">"Failed"</h2>
  <p>"{stranded.size.with_noun("tenant", "tenants")} couldn't reach the street:"</p>
  <p class="names">{stranded.join(", ")}</p>
  if state.new_floor is some(id) {
    <p class="order">
      "By order, the tower gets one more floor, named {floor_name(id)}. It's delivered to the top, but may belong lower down. There's still a way to get everyone out."
    </p>
  }
  <footer>
    <button class="primary" autofocus on.click={play.close_report()}>"Back to work"</button>
  </footer>
}
