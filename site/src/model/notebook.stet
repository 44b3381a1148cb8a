// All that a coach keeps: her team, and the bout that's under way.
import json { Json }
import ./bout { Bout }
import ./poem { PoemId }
import ./rules { Rules }
import ./team { Team }

pub data Notebook { team: Team, bout: Bout }
pub Notebook is Json

pub fn Notebook.blank() -> Notebook { Notebook { team: Team(), bout: Bout(Rules {}) } }

pub table BadBackup | message: Str {
  unreadable        | "That file isn't a backup from this page."
  shared_title      | "That backup has two poems with the same title."
  shared_name       | "That backup has two poets with the same name."
  missing_poem      | "That backup's set list has a poem that isn't in its repertoire."
}

// A backup can be edited by hand, so it's held to the same rules as the forms.
pub fn Notebook.from_backup(text: Str) -> Notebook {
  claim succeeds == (json.try_decode<Notebook>(text) is some(found) and found.is_sound())
  claim if succeeds {
    json.try_decode<Notebook>(text) == result and result.is_sound()
  }

  notebook = json.try_decode<Notebook>(text) else fail BadBackup.unreadable
  team = notebook.team
  if team.poems.any(poem => team.is_title_taken(poem.id, poem.title)) {
    fail BadBackup.shared_title
  }

  if team.poets.any(poet => team.is_name_taken(poet.id, poet.name)) { fail BadBackup.shared_name }
  if notebook.bout.performed.any(past => team.poem(past.poem) is none) {
    fail BadBackup.missing_poem
  }

  notebook
}

pub spec fn Notebook.is_sound(self) -> Bool {
  @team.has_distinct_titles() and @team.has_distinct_names() and @has_performed_poems()
}

// If a performed poem were missing, it could be entered again, and offered twice.
pub spec fn Notebook.has_performed_poems(self) -> Bool {
  every past in @bout.performed { @team.poems.any(poem => poem.id == past.poem) }
}

pub data NotAllowed {}

// Marks a poem as performed in the next round.
pub fn Notebook.perform(edit self, id: PoemId) {
  poem = @team.poem(id) else fail NotAllowed {}
  @bout = @bout.after(poem) else fail NotAllowed {}
}

pub fn Notebook.delete_unless_performed(edit self, id: PoemId) {
  if not @bout.has_performed(id) { @team.remove_poem(id) }
}
