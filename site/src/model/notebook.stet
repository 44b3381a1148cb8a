// All that a coach keeps: her team, the bout that's under way, and any tournament that it's in.
import json { Json }
import unicode
import ./bout { Bout, Performance }
import ./names { find_repeat, is_same_name, reading_key }
import ./poem { Poem, PoemId, PoetId }
import ./rules { Rules }
import ./team { Refusal, Team }
import ./tournament { EarlierBout, Tournament }

pub data Notebook { team: Team, bout: Bout, tournament: Tournament? = none }
pub Notebook is Json

pub fn Notebook.blank() -> Notebook { Notebook { team: Team(), bout: Bout(Rules {}) } }

pub table BadBackup | message: Str {
  unreadable        | "That file isn't a backup from this page."
  shared_title      | "That backup has two poems with the same title."
  shared_name       | "That backup has two poets with the same name."
  missing_poem      | "That backup's set list has a poem that isn't in its repertoire."
  missing_earlier   | "That backup's earlier bouts have a poem that isn't in its repertoire."
  missing_held      | "That backup holds a poem that isn't in its repertoire."
  blank_name        | "That backup has a blank title or name."
  misnumbered       | "That backup's poets are numbered wrongly."
}

// A backup can be edited by hand, so its names and numbers are checked.
pub fn Notebook.from_backup(text: Str) -> Notebook {
  claim succeeds == (json.try_decode<Notebook>(text) is some(found) and found.is_sound())
  claim if succeeds {
    json.try_decode<Notebook>(text) == result and result.is_sound()
  }

  notebook = json.try_decode<Notebook>(text) else fail BadBackup.unreadable
  (team, bout) = (notebook.team, notebook.bout)
  if find_repeat(team.poems.map(poem => unicode.name_key(poem.title))) is not none {
    fail BadBackup.shared_title
  }

  if find_repeat(team.poets.map(poet => unicode.name_key(poet.name))) is not none {
    fail BadBackup.shared_name
  }

  if bout.performed.any(past => team.poem(past.poem) is none) { fail BadBackup.missing_poem }
  if notebook.earlier_bouts()
      .any(earlier => earlier.performed.any(past => team.poem(past.poem) is none)) {
    fail BadBackup.missing_earlier
  }

  if notebook.held().any(id => team.poem(id) is none) { fail BadBackup.missing_held }
  if team.poems.any(poem => unicode.trim(poem.title).is_empty()) { fail BadBackup.blank_name }
  if team.poets.any(poet => unicode.trim(poet.name).is_empty()) { fail BadBackup.blank_name }

  is_well_numbered = team.has_ids_to_spare()
    and bout.absent.all(poet => team.has_issued(poet))
    and bout.performed.all(past => past.cast.all(poet => team.has_issued(poet)))
    and notebook.earlier_bouts()
      .all(earlier => earlier.performed.all(past => past.cast.all(poet => team.has_issued(poet))))
  if not is_well_numbered { fail BadBackup.misnumbered }
  notebook
}

// This doesn't go by `reading_key`, as the forms do. A backup that the page wrote may have titles
// that differ only in punctuation, and it still has to restore.
pub spec fn Notebook.is_sound(self) -> Bool {
  @team.poems.all_distinct(poem => unicode.name_key(poem.title))
    and @team.poets.all_distinct(poet => unicode.name_key(poet.name))
    and @has_performed_poems()
    and (every id in @held() { @team.poems.any(poem => poem.id == id) })
    and (every poem in @team.poems { not unicode.trim(poem.title).is_empty() })
    and (every poet in @team.poets { not unicode.trim(poet.name).is_empty() })
    and @has_room_for_a_poet()
}

// Whoever joins next is here, and hasn't been on stage.
pub spec fn Notebook.has_room_for_a_poet(self) -> Bool {
  @team.has_ids_to_spare()
    and (every poet in @bout.absent { @team.has_issued(poet) })
    and (every past in @bout.performed { past.cast.all(poet => @team.has_issued(poet)) })
    and every earlier in @earlier_bouts() {
      every past in earlier.performed { past.cast.all(poet => @team.has_issued(poet)) }
    }
}

// If a performed poem were missing, it could be entered again, and offered twice.
pub spec fn Notebook.has_performed_poems(self) -> Bool {
  (every past in @bout.performed { @team.poems.any(poem => poem.id == past.poem) })
    and every earlier in @earlier_bouts() {
      every past in earlier.performed { @team.poems.any(poem => poem.id == past.poem) }
    }
}

// The performed or spent poems and the absent poets that restoring a backup would bring back.
pub data Forgotten { titles: List<Text> = [], names: List<Text> = [] }

// Ids mean nothing from one notebook to another, so this goes by titles and names.
pub fn Notebook.forgotten_by(self, backup: Notebook) -> Forgotten {
  // There are no false alarms. That nothing is left out is claimed of `restore`.
  claim every title in result.titles {
    (any ours in @team.poems { ours.title == title and @is_used_up(ours) })
      and any theirs in backup.team.poems {
        reading_key(theirs.title) == reading_key(title) and not backup.is_used_up(theirs)
      }
  }

  claim every name in result.names {
    (any ours in @team.poets { ours.name == name and @bout.absent.has(ours.id) })
      and any theirs in backup.team.poets {
        reading_key(theirs.name) == reading_key(name) and not backup.bout.absent.has(theirs.id)
      }
  }

  poems = @team.poems.filter(poem => @has_used(poem.id) and backup.has_unused(poem.title))
  poets = @team.poets.filter(poet => @bout.absent.has(poet.id) and backup.has_present(poet.name))
  Forgotten { titles: poems.map(poem => poem.title), names: poets.map(poet => poet.name) }
}

fn Notebook.has_used(self, id: PoemId) -> Bool {
  @bout.has_performed(id) or @spent_in(id) is not none
}

fn Notebook.has_unused(self, title: Str) -> Bool {
  @team.poems.any(poem => not @has_used(poem.id) and is_same_name(poem.title, title))
}

fn Notebook.has_present(self, name: Str) -> Bool {
  @team.poets.any(poet => not @bout.absent.has(poet.id) and is_same_name(poet.name, name))
}

// `shown` is what the coach was warned of. Another tab may have changed the bout since.
pub fn Notebook.restore(edit self, backup: Notebook, shown: Forgotten) {
  claim succeeds == (shown == (old self).forgotten_by(backup))
  claim if succeeds { self == backup } else { identical(self, old self) }

  // No poem stops being performed or spent, and no poet stops being away, unless she was told.
  claim every was in old @team.poems {
    every now in @team.poems {
      is_same = reading_key(now.title) == reading_key(was.title)
      if succeeds and is_same and (old self).is_used_up(was) {
        @is_used_up(now) or shown.titles.has(was.title)
      }
    }
  }

  claim every was in old @team.poets {
    every now in @team.poets {
      is_same = reading_key(now.name) == reading_key(was.name)
      if succeeds and is_same and (old @bout.absent).has(was.id) {
        @bout.absent.has(now.id) or shown.names.has(was.name)
      }
    }
  }

  if shown != @forgotten_by(backup) { fail Refusal.out_of_date }
  self = copy backup
}

pub spec fn Notebook.is_used_up(self, poem: Poem) -> Bool {
  @is_spent(poem.id) or any past in @bout.performed { past.poem == poem.id }
}

pub data NotAllowed {}

// Marks a poem as performed in the next round.
pub fn Notebook.perform(edit self, id: PoemId) {
  spec is_permitted = any listed in old @team.poems {
    listed.id == id and (old @bout).permits([listed])
  }

  claim succeeds == (is_permitted and not (old self).is_spent(id))
  claim if succeeds {
    any listed in @team.poems { listed.id == id and @bout.follows(old @bout, listed) }
  }

  claim if fails { identical(@bout, old @bout) }
  claim identical(@team, old @team) and identical(@tournament, old @tournament)

  // However it's retitled or recast afterwards, a poem that has been marked isn't allowed again.
  claim if succeeds {
    every again: Poem { again.id != id or not @bout.permits([again]) }
  }

  poem = @team.poem(id) else fail NotAllowed {}
  if @spent_in(id) is not none { fail NotAllowed {} }
  @bout = @bout.after(poem) else fail NotAllowed {}
}

// `seen` is the poem that the coach was asked about. Another tab may have changed it since.
pub fn Notebook.delete_unless_performed(edit self, seen: Poem) {
  claim succeeds == (old @team.poems).has(seen)
  claim every was in old @team.poems { was == seen or @team.poems.has(was) }

  spec is_performed = any past in old @bout.performed { past.poem == seen.id }
  spec has_competed = any earlier in (old self).earlier_bouts() {
    any past in earlier.performed { past.poem == seen.id }
  }

  claim if fails or is_performed or has_competed {
    identical(@team, old @team)
  } else {
    @team.poems == (old @team.poems).filter(poem => poem.id != seen.id)
  }

  claim identical(@bout, old @bout) and @earlier_bouts() == (old self).earlier_bouts()
  claim every poem in @team.poems { @held().has(poem.id) == (old self).held().has(poem.id) }
  claim if (old self).is_sound() { @is_sound() }

  if not @team.poems.has(seen) { fail Refusal.out_of_date }
  if @bout.has_performed(seen.id) or @last_bout_with_poem(seen.id) is not none { return }
  @team.remove_poem(seen.id)

  // A hold on a deleted poem would get every later backup refused.
  if edit @tournament is some(under_way) { under_way.set_held(seen.id, false) }
}

// If a poet who had performed were removed and added again, they would get fresh appearances.
pub fn Notebook.remove_poet(edit self, id: PoetId) {
  claim every was in old @team.poets {
    @team.poets.has(was) or every past in @bout.performed { not past.cast.has(was.id) }
  }

  spec has_performed = any past in old @bout.performed { past.cast.has(id) }
  spec has_competed = any earlier in (old self).earlier_bouts() {
    any past in earlier.performed { past.cast.has(id) }
  }

  claim fails == (has_performed or has_competed or (old @team.poems).any(poem => poem.cast.has(id)))
  claim if fails {
    identical(@team, old @team)
  } else {
    @team.poets == (old @team.poets).filter(poet => poet.id != id)
  }

  claim identical(@bout, old @bout) and identical(@tournament, old @tournament)

  if @last_bout_with_poet(id) is not none { fail Refusal.poet_competed }
  if @bout.appearances(id) > 0 { fail Refusal.poet_performed }
  @team.remove_poet(id)
}

// `seen` is the notebook when the coach was asked. Another tab may have changed it since.
pub fn Notebook.start_new_bout(edit self, seen: Notebook) {
  spec is_as_seen = old @bout.performed == seen.bout.performed
    and every past in seen.bout.performed { past.reads_the_same(old @team, seen.team) }
  claim succeeds == (old @tournament is none and is_as_seen)
  claim if succeeds { @has_set_list([], old self) } else { identical(self, old self) }
  claim identical(@tournament, old @tournament)

  // No poem comes back on offer unless its title was on the set list that she was asked about.
  claim every poem in @team.poems {
    if (old self).is_used_up(poem) and not @is_used_up(poem) {
      any shown in seen.team.poems { shown.title == poem.title and seen.is_used_up(shown) }
    }
  }

  // In a tournament this would forget a set list that later bouts depend on.
  if @tournament is not none or not @has_set_list_of(seen) { fail Refusal.out_of_date }
  @bout.start_over()
}

fn Notebook.has_set_list_of(self, seen: Notebook) -> Bool {
  @bout.performed == seen.bout.performed and @reads_as(seen.team, seen.bout.performed)
}

fn Notebook.reads_as(self, seen: Team, rounds: [Performance]) -> Bool {
  rounds.all(past => past.reads_the_same(@team, seen))
}

// Says that this is the set list, and that the team, the rules and the absences are as they were.
pub spec fn Notebook.has_set_list(self, performed: [Performance], was: Notebook) -> Bool {
  @bout.performed == performed
    and @team == was.team
    and @bout.rules == was.bout.rules
    and @bout.absent == was.bout.absent
}

pub fn Notebook.earlier_bouts(self) -> [EarlierBout] {
  claim if @tournament is some(under_way) { result == under_way.earlier } else { result.is_empty() }

  if @tournament is some(under_way) { under_way.earlier } else { [] }
}

// A bout has a number only in a tournament.
pub fn Notebook.bout_number(self) -> Int? {
  @tournament.map(under_way => under_way.earlier.size + 1)
}

pub fn Notebook.last_bout_with_poem(self, id: PoemId) -> Int? {
  @earlier_bouts().find_last_where(earlier => earlier.has_poem(id)).map(at => at + 1)
}

pub fn Notebook.last_bout_with_poet(self, id: PoetId) -> Int? {
  @earlier_bouts().find_last_where(earlier => earlier.has_poet(id)).map(at => at + 1)
}

pub fn Notebook.start_tournament(edit self) {
  claim succeeds == (old @tournament is none)
  claim if succeeds {
    @tournament is not none and @earlier_bouts().is_empty() and @held().is_empty()
  } else {
    identical(self, old self)
  }

  claim identical(@team, old @team) and identical(@bout, old @bout)

  if @tournament is not none { fail Refusal.out_of_date }
  @tournament = Tournament()
}

// The coach was asked about ending bout `number` of `seen`. Another tab may have moved on since.
pub fn Notebook.start_next_bout(edit self, number: Int, seen: Notebook) {
  spec is_as_seen = (old self).bout_number() == number
    and old @bout.performed == seen.bout.performed
    and (old @bout).open_rounds() == seen.bout.open_rounds()
    and every past in seen.bout.performed { past.reads_the_same(old @team, seen.team) }
  claim succeeds == (is_as_seen and not seen.bout.performed.is_empty())
  claim if succeeds { @has_set_list([], old self) } else { identical(self, old self) }
  claim if succeeds {
    @earlier_bouts().last() is some(ended)
      and @earlier_bouts() == (old self).earlier_bouts() + [ended]
      and ended.performed == old @bout.performed
      and not ended.may_be_repeated
  }

  claim @held() == (old self).held()

  // Nothing that has just been performed, or was spent already, comes back.
  claim every id: PoemId {
    was_performed = any past in old @bout.performed { past.poem == id }
    if succeeds { @is_spent(id) == (was_performed or (old self).is_spent(id)) }
  }

  is_same_bout = @bout_number() == number and @has_set_list_of(seen)
  if not is_same_bout or @bout.rounds_left() != seen.bout.rounds_left() { fail Refusal.out_of_date }
  if @bout.performed.is_empty() { fail NotAllowed {} }
  edit under_way = @tournament else fail Refusal.out_of_date
  under_way.record(@bout)
  @bout.start_over()
}

pub fn Notebook.reopen_last_bout(edit self) {
  claim succeeds == ((old @bout.performed).is_empty() and not (old self).earlier_bouts().is_empty())
  claim if succeeds {
    (old self).earlier_bouts().last() is some(latest)
      and @earlier_bouts() + [latest] == (old self).earlier_bouts()
      and @has_set_list(latest.performed, old self)
  } else {
    identical(self, old self)
  }

  claim @held() == (old self).held() and (@tournament is none) == (old @tournament is none)

  if not @bout.performed.is_empty() { fail NotAllowed {} }
  edit under_way = @tournament else fail NotAllowed {}
  @bout.resume(under_way.remove_latest() else fail NotAllowed {})
}

// `seen` is the tournament that the coach was asked about, and `seen_team` is the team then.
pub fn Notebook.end_tournament(edit self, seen: Tournament, seen_team: Team) {
  spec reads_the_same = every earlier in seen.earlier {
    every past in earlier.performed { past.reads_the_same(old @team, seen_team) }
  }

  claim succeeds == (old @tournament == seen and reads_the_same)
  claim if succeeds { @tournament is none } else { identical(self, old self) }
  claim identical(@team, old @team) and identical(@bout, old @bout)

  if @tournament != seen or not seen.earlier.all(it => @reads_as(seen_team, it.performed)) {
    fail Refusal.out_of_date
  }

  @tournament = none
}

// `seen` is the bout beside the switch. Another tab may have put a different one in its place.
pub fn Notebook.set_repeatable(
  edit self,
  number: Int,
  seen: EarlierBout,
  seen_team: Team,
  is_on: Bool,
) {
  spec before = (old self).earlier_bouts()
  spec is_as_seen = 1 <= number <= before.size
    and before[number - 1].performed == seen.performed
    and every past in seen.performed { past.reads_the_same(old @team, seen_team) }
  claim succeeds == is_as_seen
  claim identical(@team, old @team) and identical(@bout, old @bout)
  claim @earlier_bouts().size == before.size and @held() == (old self).held()
  claim every at, was in before {
    now = @earlier_bouts()[at]
    now.performed == was.performed
      and now.may_be_repeated
        == if succeeds and at + 1 == number { is_on } else { was.may_be_repeated }
  }

  if not @reads_as(seen_team, seen.performed) { fail Refusal.out_of_date }
  edit under_way = @tournament else fail Refusal.out_of_date
  under_way.set_repeatable(number, seen, is_on)
}

pub spec fn Notebook.is_spent(self, id: PoemId) -> Bool {
  any earlier in @earlier_bouts() { earlier.spends(id) }
}

// Returns the number of the latest bout that bars this poem, or none if it isn't spent.
pub fn Notebook.spent_in(self, id: PoemId) -> Int? {
  claim (result is not none) == @is_spent(id)
  claim if result is some(number) {
    1 <= number <= @earlier_bouts().size
      and @earlier_bouts()[number - 1].spends(id)
      and every later in @earlier_bouts()[number..] { not later.spends(id) }
  }

  at = try @earlier_bouts().find_last_where(it => not it.may_be_repeated and it.has_poem(id))
  at + 1
}

// Whatever is done to the team or to the bout and its rules, the same poems are spent.
pub proof fn only_the_tournament_spends(notebook: Notebook, team: Team, bout: Bout, id: PoemId) {
  claim Notebook { ..notebook, team, bout }.is_spent(id) == notebook.is_spent(id)
}

pub fn Notebook.held(self) -> [PoemId] {
  claim if @tournament is some(under_way) { result == under_way.held } else { result.is_empty() }

  if @tournament is some(under_way) { under_way.held } else { [] }
}

pub fn Notebook.set_held(edit self, id: PoemId, is_held: Bool) {
  claim succeeds == (old @tournament is not none and (old @team.poems).any(poem => poem.id == id))
  claim every other: PoemId {
    @held().has(other)
      == if succeeds and other == id { is_held } else { (old self).held().has(other) }
  }

  claim identical(@team, old @team) and identical(@bout, old @bout)
  claim @earlier_bouts() == (old self).earlier_bouts()

  if @team.poem(id) is none { fail Refusal.poem_gone }
  edit under_way = @tournament else fail Refusal.out_of_date
  under_way.set_held(id, is_held)
}
