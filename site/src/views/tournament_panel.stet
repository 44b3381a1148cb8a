// The tournament's earlier bouts, with a way to end it.
import ../model/tournament { EarlierBout }
import ../state
import ../wording { cast_names, title_of }

pub view TournamentPanel() {
  <section class="tournament">
    <header class="section-top">
      <h2 class="eyebrow">"Earlier bouts"</h2>
      <button class="link" on.click={state.end_tournament()}>"End the tournament"</button>
    </header>
    if state.notebook.earlier_bouts().is_empty() { <p class="muted">"None yet."</p> }
    for at, earlier in state.notebook.earlier_bouts() key at {
      <EarlierSetList number={at + 1} earlier={earlier}/>
    }
  </section>
}

view EarlierSetList(number: Int, earlier: EarlierBout) {
  <section class="earlier-bout">
    <header>
      <h3>"Bout {number}"</h3>
      <label>
        <input
          type="checkbox"
          role="switch"
          aria-label="Bout {number} may be repeated"
          checked={earlier.may_be_repeated}
          on.change={state.set_repeatable(number, checked)}
        />
        "May be repeated"
      </label>
    </header>
    <ol>
      for past in earlier.performed key past.poem {
        <li>
          <cite>{title_of(state.team, past.poem)}</cite>
          <small>{cast_names(state.team, past.cast)}</small>
        </li>
      }
    </ol>
  </section>
}
