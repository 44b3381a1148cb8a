// All that a coach keeps: her team, and the bout that's under way.
import json { Json }
import ./bout { Bout }
import ./poem { PoemId }
import ./rules { Rules }
import ./team { Team }

pub data Notebook { team: Team, bout: Bout, is_sample: Bool = false }
pub Notebook is Json

pub fn Notebook.blank() -> Notebook { Notebook { team: Team(), bout: Bout(Rules {}) } }

// Marks a poem as performed in the next round, and returns false if it isn't allowed.
pub fn Notebook.perform(edit self, id: PoemId) -> Bool {
  poem = @team.poem(id) else return false
  @bout = @bout.after(poem) else return false
  true
}
