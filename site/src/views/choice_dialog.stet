// A last look at a choice, before it's marked as performed.
import widgets/dialog
import ../model/choices { Choice }
import ../navigation
import ../state
import ../wording { cast_names, explain, remaining_rounds }
import ./choice_card { Flag }
import ./holds { HeldLabel }
import ./moods { MoodTags }
import ./timings { Timings }

pub view ChoiceDialog(choice: Choice, on.close) {
  live is_held = state.notebook.held().has(choice.poem.id)

  fn mark_performed() {
    state.mark_performed(choice.poem)
    on.close()
    navigation.scroll_to_top()
  }

  <dialog.Dialog class="choice-dialog" aria-label={choice.poem.title} on.close={on.close()}>
    <div class="stack">
      <hgroup tabindex="-1" autofocus>
        <p class="tags"><MoodTags moods={choice.poem.moods}/><HeldLabel poem={choice.poem}/></p>
        <h2>{choice.poem.title}</h2>
        <p>"{cast_names(state.team, choice.poem.cast)}, in round {choice.next.performed.size}"</p>
      </hgroup>
      if not choice.poem.first_line.is_empty() { <blockquote>{choice.poem.first_line}</blockquote> }
      <Flag choice={choice}/>
      <Timings
        overtime={choice.overtime}
        rehearsals={choice.poem.rehearsals}
        rules={state.bout.rules}
      />
      if choice.next.rounds_left() > 0 {
        <RuledOut choice={choice}/>
        <Finish choice={choice}/>
      }
    </div>
    <footer class="dialog-buttons">
      if state.is_in_tournament {
        <button class="hold" on.click={state.set_held(choice.poem, not @is_held)}>
          if @is_held { "Release" } else { "Hold for later" }
        </button>
      }
      <button on.click={on.close()}>"Keep looking"</button>
      <button
        class={if choice.is_dead_end() { "danger" } else { "primary" }}
        on.click={mark_performed()}
      >
        if choice.is_dead_end() { "Mark performed anyway" } else { "Mark performed" }
      </button>
    </footer>
  </dialog.Dialog>
}

view RuledOut(choice: Choice) {
  <section class="ruled-out">
    <h3 class="eyebrow">"What it rules out"</h3>
    <ul class="ledger">
      for poem in choice.bars {
        obstacle = choice.next.obstacle(poem) else continue
        <li>
          <span>{poem.title}</span><small>{explain(obstacle, state.team, is_foreseen: true)}</small>
        </li>
      }
      for poem in choice.strands {
        <li><span>{poem.title}</span><small>"With both, a round would go unfilled"</small></li>
      }
      if choice.bars.is_empty() and choice.strands.is_empty() { <li>"Nothing"</li> }
    </ul>
  </section>
}

view Finish(choice: Choice) {
  finish = choice.finish else return

  <section class="finish">
    <h3 class="eyebrow">"One way to fill {remaining_rounds(choice.next)}"</h3>
    <ol class="ledger">
      for poem in finish {
        <li>
          <div class="tags"><span>{poem.title}</span><HeldLabel poem={poem}/></div>
          <small>{cast_names(state.team, poem.cast)}</small>
        </li>
      }
    </ol>
  </section>
}
