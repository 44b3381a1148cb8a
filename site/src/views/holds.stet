// Shows that a poem is being held for a later bout.
import icons { Icon }
import ../model/poem { Poem }
import ../state

pub view HeldLabel(poem: Poem) {
  if state.notebook.held().has(poem.id) {
    <span class="held badge warning"><Icon name={icons.bookmark}/>"Held"</span>
  }
}
