// All that a coach keeps: her team, and the bout that's under way.
import json { Json }
import ./bout { Bout }
import ./poem { PoemId }
import ./rules { Rules }
import ./team { Team }

pub data Notebook { team: Team, bout: Bout }
pub Notebook is Json

pub fn Notebook.blank() -> Notebook { Notebook { team: Team(), bout: Bout(Rules {}) } }

pub data NotAllowed {}

// Marks a poem as performed in the next round.
pub fn Notebook.perform(edit self, id: PoemId) {
  poem = @team.poem(id) else fail NotAllowed {}
  @bout = @bout.after(poem) else fail NotAllowed {}
}

pub fn Notebook.delete_unless_performed(edit self, id: PoemId) {
  if not @bout.has_performed(id) { @team.remove_poem(id) }
}
