// Who is here tonight, and how many appearances each of them has left.
import avatar { Avatar }
import ../model/bout { Bout }
import ../model/poem { PoetId }
import ../model/team { Poet }
import ../state

pub view RollCall() {
  <section class="roll-call">
    <header class="section-top">
      <h2 class="eyebrow">"Who's here"</h2>
      <small>"Tap anyone who's away"</small>
    </header>
    <div class="poets">
      for poet in state.team.poets { <PoetSwitch poet={poet}/> }
    </div>
  </section>
}

view PoetSwitch(poet: Poet) {
  live is_here = not state.bout.absent.has(poet.id)
  live left = state.bout.appearances_left(poet.id)

  <button
    class="plain"
    role="switch"
    aria-label="{poet.name} is here"
    aria-description={standing(state.bout, poet.id)}
    aria-checked={@is_here}
    on.click={state.set_present(poet, not @is_here)}
  >
    <Avatar name={poet.name} class="portrait"/>
    <span class="who"><b>{poet.name}</b><small>{standing(state.bout, poet.id)}</small></span>
    <span class="lamps">
      for lamp in 0..state.bout.rules.max_appearances {
        <i class.lit={@is_here and lamp < @left}></i>
      }
    </span>
  </button>
}

fn standing(bout: Bout, poet: PoetId) -> Text {
  left = bout.appearances_left(poet)
  if bout.absent.has(poet) { return "Away" }
  if left == 0 { return "Done for this bout" }
  if bout.solos(poet) >= bout.rules.max_solos { return "{left} left, groups only" }
  "{left.with_noun("appearance", "appearances")} left"
}
