// The coach's notebook, which is saved in the browser. Views read it here, and can change it only
// through the functions here.
import storage
import ./model/choices { list_choices }
import ./model/sample { sample_notebook }

live saved = storage.slot("notebook", sample_notebook(), area: :unsent)

pub live team = @saved.value.team
pub live bout = @saved.value.bout
pub live choices = list_choices(@bout, @team)
