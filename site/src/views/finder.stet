// The poems that can go on next, narrowed to what the coach is asking for.
import ../model/choices { Choice, can_finish }
import ../model/poem { Poem }
import ../model/wish { Wish }
import ../state
import ../wording { remaining_rounds }
import ./choice_card { ChoiceCard }
import ./choice_dialog { ChoiceDialog }
import ./sidelined { Sidelined }
import ./timings { Legend }
import ./wish_bar { CautionPicker, MoodPicker }

pub view Finder() {
  var wish = Wish {}
  var opened: Poem? = none
  live shortlist = state.choices.filter(choice => @wish.is_met_by(choice))
  live opened_id = if @opened is some(seen) { state.team.recognize(seen)?.id } else { none }
  live inspected = state.choices.first_where(choice => choice.poem.id == @opened_id)

  // If another tab rules out or replaces the poem that's open, it mustn't spring open again later.
  task forget_withdrawn_poem {
    run while @opened is not none and @inspected is none

    @opened = none
  }

  <section class="finder">
    <div class="wash mood-{@wish.mood?.name else "none"}"></div>
    <hgroup>
      <p class="eyebrow">"Round {state.bout.performed.size + 1} of {state.bout.rules.rounds}"</p>
      <h2>"What does the room need?"</h2>
    </hgroup>
    if not can_finish(state.notebook) { <Shortfall/> }
    <MoodPicker wish={edit @wish}/>
    <div class="narrowing">
      <p class="tally" role="status">{tally(@shortlist, @wish)}</p>
      <CautionPicker caution={edit @wish.caution}/>
    </div>
    if @shortlist.is_empty() and not state.choices.is_empty() {
      <div class="empty">
        <p>"Try another mood, or allow more risk."</p>
        <button on.click={@wish = Wish {}}>"Show all that can go on"</button>
      </div>
    }
    <ul class="choices">
      for choice in @shortlist key choice.poem.id {
        <ChoiceCard choice={choice} on.open={@opened = choice.poem}/>
      }
    </ul>
    if not @shortlist.is_empty() { <Legend rules={state.bout.rules}/> }
    <Sidelined/>
    if @inspected is some(choice) {
      <ChoiceDialog choice={choice} on.close={@opened = none}/>
    }
  </section>
}

view Shortfall() {
  <div class="shortfall alert danger" role="alert">
    <p>
      if state.bout.is_past_a_limit() {
        <strong>"This bout can't end within its rules."</strong>
        " Whatever you choose, it's too late to meet one of them. Check the set list and the rules."
      } else {
        <strong>"There's no way to fill {remaining_rounds(state.bout)}."</strong>
        " Whatever you choose, the team will come up short. Check who's here, the set list and the rules."
      }
    </p>
  </div>
}

fn tally(shortlist: [Choice], wish: Wish) -> Text {
  poems = if shortlist.is_empty() { "No poem" } else { shortlist.size.with_noun("poem", "poems") }
  found = if wish == Wish {} { "{poems} can go on" } else { "{poems} like that can go on" }
  dead_ends = shortlist.count(choice => choice.is_dead_end())
  if dead_ends == 0 { return "{found}." }
  "{found}, including {dead_ends.with_noun("dead end", "dead ends")}."
}
