// The lists of who is stranded, and who can get out.
import ../attention
import ../names { floor_name, floor_paint, tenant_name }
import ../play
import ../rules/residents { Resident }
import ../saving
import ../state
import ./trace { TracedSentence }

pub view Roll() {
  <section class="roll" aria-label="Tenants">
    if state.reveals_stranded {
      <Lists/>
    } else {
      <p class="tally"><strong>"? of {state.everyone.size}"</strong>" can reach the street"</p>
      <p class="aside">
        "You're working by eye. Follow the stairs yourself, and call the inspector when you're sure."
      </p>
    }
    <label class="by-eye">
      <input
        type="checkbox"
        role="switch"
        checked={not saving.progress.shows_stranded}
        on.change={play.show_stranded(not checked)}
      />
      "Solve by eye"
    </label>
    <small>"Hides who's stranded. Keep it on from the first move for a star."</small>
  </section>
}

view Lists() {
  live free = state.everyone.filter(person => not state.stranded.has(person))

  <p class="tally" role="status">
    <strong>"{@free.size} of {state.everyone.size}"</strong>
    " can reach the street"
  </p>
  <div class="meter">
    <div style.width="{100 * @free.size / max(state.everyone.size, 1)}%"></div>
  </div>
  <h2 class="stranded-title">"Stranded"</h2>
  <People
    people={state.stranded}
    class="stranded"
    if_none={if state.can_move { "Nobody. Call the inspector!" } else { "Nobody." }}
  />
  <h2>"Can get out"</h2>
  <People people={@free} class="free" if_none="Nobody yet."/>
  <TracedSentence/>
}

view People(people: [Resident], if_none: Str, ...ul) {
  if people.is_empty() {
    <p class="nobody">{if_none}</p>
    return
  }

  <ul ...>
    for person in people.sorted_by(it => it.id) key person.id {
      <li class="paint-{floor_paint(state.floor_id_of(person))}">
        <button
          class="plain"
          aria-pressed={attention.traced == person.id}
          on.click={attention.toggle_trace(person.id)}
        >
          {tenant_name(person.id)}
        </button>
      </li>
    }
  </ul>
}
