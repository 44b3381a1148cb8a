// The poems that haven't been performed but can't go on, each with its reason.
import ../state
import ./wording { explain }

pub view Sidelined() {
  live poems = state.team.poems.filter(
    poem => not state.bout.allows(poem) and not state.bout.has_performed(poem.id)
  )

  if @poems.is_empty() { return }
  <details class="sidelined">
    <summary>"{@poems.size.with_noun("poem", "poems")} can't go on"</summary>
    <ul class="ledger">
      for poem in @poems {
        obstacle = state.bout.obstacle(poem) else continue
        <li><span>{poem.title}</span><small>{explain(obstacle, state.team)}</small></li>
      }
    </ul>
  </details>
}
