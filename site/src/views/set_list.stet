// The bout's rounds, with a strip of tape for each poem that has been performed.
import icons { Icon }
import ../model/bout { Performance }
import ../state
import ../wording { cast_names, title_of }

pub view SetList() {
  live played = state.bout.performed.size

  <section class="set-list">
    <header class="section-top">
      if state.notebook.bout_number() is some(number) {
        <h2 class="eyebrow">"Bout {number} · Set list"</h2>
        if @played > 0 {
          <button class="link" on.click={state.start_next_bout()}>"Next bout"</button>
        } else if number > 1 {
          <button class="link" on.click={state.reopen_last_bout()}>"Reopen last bout"</button>
        }
      } else {
        <h2 class="eyebrow">"Set list"</h2>
        <button class="link end" on.click={state.start_tournament()}>"Start a tournament"</button>
        if @played > 0 {
          <button class="link" on.click={state.start_new_bout()}>"New bout"</button>
        }
      }
    </header>
    <ol tabindex="-1">
      for index, past in state.bout.performed key past.poem {
        <Tape round={index + 1} past={past}/>
      }
      for round in @played + 1..=state.bout.rules.rounds {
        <li class="open" aria-current={if round == @played + 1 { "step" }}>
          <b>"{round}"</b>
          <span>
            if round == @played + 1 { "Up next" } else { "Open" }
          </span>
        </li>
      }
    </ol>
  </section>
}

view Tape(round: Int, past: Performance) {
  live title = title_of(state.team, past.poem)

  <li class="tape">
    <b>"{round}"</b>
    <p><cite>{@title}</cite><small>{cast_names(state.team, past.cast)}</small></p>
    <button
      class="plain"
      aria-label="Take back {@title}"
      data-tip="Take back"
      on.click={state.take_back(past.poem)}
    >
      <Icon name={icons.x}/>
    </button>
  </li>
}
