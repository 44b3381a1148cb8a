// The coach's notebook, which is saved in the browser. Views read it here, and can change it only
// through the functions here.
import storage
import widgets/toasts
import ./model/choices { list_choices }
import ./model/poem { Poem, PoemId }
import ./model/sample { sample_notebook }
import ./model/team { Poet }

live saved = storage.slot("notebook", sample_notebook(), area: :unsent)

pub live team = @saved.value.team
pub live bout = @saved.value.bout
pub live choices = list_choices(@bout, @team)
pub live can_finish = @bout.rounds_left() == 0 or @choices.any(choice => not choice.is_dead_end())

pub fn perform(poem: Poem) {
  // Another tab may have changed the bout since the poem was offered.
  if not @saved.change(it => it.perform(poem.id)) {
    toasts.show("“{poem.title}” can no longer go on.", kind: :warning)
  }
}

pub fn take_back(id: PoemId) { @saved.change(it => it.bout.take_back(id)) }

pub fn start_new_bout() { @saved.change(it => it.bout.start_over()) }

pub fn set_present(poet: Poet, is_present: Bool) {
  @saved.change(it => it.bout.set_present(poet.id, is_present))
}
