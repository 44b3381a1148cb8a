// The poems that can't go on, each with its reason. One that's on the set list is left out, unless
// it's spent too.
import ../model/notebook { Notebook }
import ../model/poem { Poem }
import ../state
import ../wording { explain }

pub view Sidelined() {
  live poems = state.team.poems.filter(poem => reason_for(poem, state.notebook) is not none)

  if @poems.is_empty() { return }
  <details class="sidelined">
    <summary>"{@poems.size.with_noun("poem", "poems")} can't go on"</summary>
    <ul class="ledger">
      for poem in @poems {
        reason = reason_for(poem, state.notebook) else continue
        <li><span>{poem.title}</span><small>{reason}</small></li>
      }
    </ul>
  </details>
}

fn reason_for(poem: Poem, notebook: Notebook) -> Text? {
  if notebook.spent_in(poem.id) is some(number) { return "Performed in bout {number}" }
  if notebook.bout.has_performed(poem.id) { return none }
  explain(try notebook.bout.obstacle(poem), notebook.team)
}
