// The poems that can go on next.
import ../state
import ./choice_card { ChoiceCard }

pub view Finder() {
  <section class="finder">
    <hgroup>
      <p class="eyebrow">"Round {state.bout.performed.size + 1} of {state.bout.rules.rounds}"</p>
      <h2>"What does the room need?"</h2>
    </hgroup>
    <ul class="choices">
      for choice in state.choices key choice.poem.id { <ChoiceCard choice={choice}/> }
    </ul>
  </section>
}
