// Checking a backup, and restoring it.
part of notebook

pub table BadBackup | message: Str {
  unreadable        | "That file isn't a backup from this page."
  shared_title      | "That backup has two poems with the same title."
  shared_name       | "That backup has two poets with the same name."
  missing_poem      | "That backup's set list has a poem that isn't in its repertoire."
  missing_earlier   | "That backup's earlier bouts have a poem that isn't in its repertoire."
  missing_held      | "That backup holds a poem that isn't in its repertoire."
  blank_name        | "That backup has a blank title or name."
  misnumbered       | "That backup's poets are numbered wrongly."
}

// A backup can be edited by hand, so it's checked. The coach is told of the first fault.
pub fn Notebook.from_backup(text: Str) -> Notebook {
  claim succeeds == (json.try_decode<Notebook>(text) is some(found) and found.is_sound())
  claim if succeeds {
    json.try_decode<Notebook>(text) == result and result.is_sound()
  }

  notebook = json.try_decode<Notebook>(text) else fail BadBackup.unreadable
  if notebook.repeats_a_title() { fail BadBackup.shared_title }
  if notebook.repeats_a_name() { fail BadBackup.shared_name }
  if notebook.lacks_a_performed_poem() { fail BadBackup.missing_poem }
  if notebook.lacks_an_earlier_poem() { fail BadBackup.missing_earlier }
  if notebook.lacks_a_held_poem() { fail BadBackup.missing_held }
  if notebook.has_a_blank_title_or_name() { fail BadBackup.blank_name }
  if not notebook.is_well_numbered() { fail BadBackup.misnumbered }
  notebook
}

// This doesn't go by `reading_key`, as the forms do. A backup that the page wrote may have titles
// that differ only in punctuation, and it still has to restore.
fn Notebook.repeats_a_title(self) -> Bool {
  find_repeat(@team.poems.map(poem => unicode.name_key(poem.title))) is not none
}

fn Notebook.repeats_a_name(self) -> Bool {
  find_repeat(@team.poets.map(poet => unicode.name_key(poet.name))) is not none
}

fn Notebook.lacks_a_performed_poem(self) -> Bool {
  @bout.performed.any(past => @team.poem(past.poem) is none)
}

fn Notebook.lacks_an_earlier_poem(self) -> Bool {
  @earlier_bouts().any(earlier => earlier.performed.any(past => @team.poem(past.poem) is none))
}

fn Notebook.lacks_a_held_poem(self) -> Bool { @held().any(id => @team.poem(id) is none) }

fn Notebook.has_a_blank_title_or_name(self) -> Bool {
  @team.poems.any(poem => unicode.trim(poem.title).is_empty())
    or @team.poets.any(poet => unicode.trim(poet.name).is_empty())
}

// If a poet's id hadn't been issued yet, a later poet would get their absence or their rounds.
fn Notebook.is_well_numbered(self) -> Bool {
  @team.has_ids_to_spare()
    and @bout.absent.all(poet => @team.has_issued(poet))
    and @bout.performed.all(past => past.cast.all(poet => @team.has_issued(poet)))
    and @earlier_bouts()
      .all(earlier => earlier.performed.all(past => past.cast.all(poet => @team.has_issued(poet))))
}

// What a backup has to be, for the claims. It's written apart from the checks above on purpose, so
// that a slip in one of them doesn't change it too.
pub spec fn Notebook.is_sound(self) -> Bool {
  @team.poems.all_distinct(poem => unicode.name_key(poem.title))
    and @team.poets.all_distinct(poet => unicode.name_key(poet.name))
    and @has_performed_poems()
    and (every id in @held() { @team.poems.any(poem => poem.id == id) })
    and (every poem in @team.poems { not unicode.trim(poem.title).is_empty() })
    and (every poet in @team.poets { not unicode.trim(poet.name).is_empty() })
    and @has_room_for_a_poet()
}

// Whoever joins next is here, and hasn't been on stage.
pub spec fn Notebook.has_room_for_a_poet(self) -> Bool {
  @team.has_ids_to_spare()
    and (every poet in @bout.absent { @team.has_issued(poet) })
    and (every past in @bout.performed { past.cast.all(poet => @team.has_issued(poet)) })
    and every earlier in @earlier_bouts() {
      every past in earlier.performed { past.cast.all(poet => @team.has_issued(poet)) }
    }
}

// If a performed poem were missing, it could be entered again, and offered twice.
pub spec fn Notebook.has_performed_poems(self) -> Bool {
  (every past in @bout.performed { @team.poems.any(poem => poem.id == past.poem) })
    and every earlier in @earlier_bouts() {
      every past in earlier.performed { @team.poems.any(poem => poem.id == past.poem) }
    }
}

// The performed or spent poems and the absent poets that restoring a backup would bring back.
pub data Forgotten { titles: List<Text> = [], names: List<Text> = [] }

// Ids mean nothing from one notebook to another, so this goes by titles and names.
pub fn Notebook.forgotten_by(self, backup: Notebook) -> Forgotten {
  // There are no false alarms. That nothing is left out is claimed of `restore`.
  claim every title in result.titles {
    (any ours in @team.poems { ours.title == title and @is_used_up(ours) })
      and any theirs in backup.team.poems {
        reading_key(theirs.title) == reading_key(title) and not backup.is_used_up(theirs)
      }
  }

  claim every name in result.names {
    (any ours in @team.poets { ours.name == name and @bout.absent.has(ours.id) })
      and any theirs in backup.team.poets {
        reading_key(theirs.name) == reading_key(name) and not backup.bout.absent.has(theirs.id)
      }
  }

  poems = @team.poems.filter(poem => @has_used(poem.id) and backup.has_unused(poem.title))
  poets = @team.poets.filter(poet => @bout.absent.has(poet.id) and backup.has_present(poet.name))
  Forgotten { titles: poems.map(poem => poem.title), names: poets.map(poet => poet.name) }
}

fn Notebook.has_used(self, id: PoemId) -> Bool {
  @bout.has_performed(id) or @spent_in(id) is not none
}

fn Notebook.has_unused(self, title: Str) -> Bool {
  @team.poems.any(poem => not @has_used(poem.id) and is_same_name(poem.title, title))
}

fn Notebook.has_present(self, name: Str) -> Bool {
  @team.poets.any(poet => not @bout.absent.has(poet.id) and is_same_name(poet.name, name))
}

// `seen` is what the coach was warned of.
pub fn Notebook.restore(edit self, seen: Forgotten, backup: Notebook) {
  claim succeeds == (seen == (old self).forgotten_by(backup))
  claim if succeeds { self == backup } else { identical(self, old self) }

  // No poem stops being performed or spent, and no poet stops being away, unless she was told.
  claim every was in old @team.poems {
    every now in @team.poems {
      is_same = reading_key(now.title) == reading_key(was.title)
      if succeeds and is_same and (old self).is_used_up(was) {
        @is_used_up(now) or seen.titles.has(was.title)
      }
    }
  }

  claim every was in old @team.poets {
    every now in @team.poets {
      is_same = reading_key(now.name) == reading_key(was.name)
      if succeeds and is_same and (old @bout.absent).has(was.id) {
        @bout.absent.has(now.id) or seen.names.has(was.name)
      }
    }
  }

  if seen != @forgotten_by(backup) { fail Refusal.out_of_date }
  self = copy backup
}
