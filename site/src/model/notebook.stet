// All that a coach keeps: her team, the bout that's under way, and any tournament that it's in.
// This file changes the team and the bout, and its parts look after backups and tournaments.
import json { Json }
import unicode
import ./bout { Bout }
import ./names { find_repeat, is_same_name, reading_key }
import ./poem { Poem, PoemId, PoetId }
import ./refusal { NotAllowed, PoemInUse, PoetInUse, Refusal }
import ./rules { Rules }
import ./seen {
  check_earlier_bout, check_poem, check_poet, check_round, check_set_list, check_tournament,
}
import ./team { Poet, Team }
import ./tournament { EarlierBout, Tournament }

part notebook/backups, notebook/tournaments

pub data Notebook { team: Team, bout: Bout, tournament: Tournament? = none }
pub Notebook is Json

pub fn Notebook.blank() -> Notebook { Notebook { team: Team(), bout: Bout(Rules {}) } }

// Marks a poem as performed in the next round.
pub fn Notebook.perform(edit self, seen: Poem) {
  spec is_permitted = any listed in old @team.poems {
    listed.id == seen.id and listed.title == seen.title and (old @bout).permits([listed])
  }

  claim succeeds == (is_permitted and not (old self).is_spent(seen.id))
  claim if succeeds {
    any listed in @team.poems { listed.id == seen.id and @bout.follows(old @bout, listed) }
  }

  claim if fails { identical(@bout, old @bout) }
  claim identical(@team, old @team) and identical(@tournament, old @tournament)

  // However it's retitled or recast afterwards, a poem that has been marked isn't allowed again.
  claim if succeeds {
    every again: Poem { again.id != seen.id or not @bout.permits([again]) }
  }

  // It goes on with the cast that it has now, which may not be the one that was seen.
  poem = check_poem(@team, seen)
  if @spent_in(poem.id) is not none { fail NotAllowed {} }
  @bout = @bout.after(poem) else fail NotAllowed {}
}

// Unmarks a poem.
pub fn Notebook.take_back(edit self, seen: Notebook, id: PoemId) {
  claim succeeds == every shown in seen.team.poems {
    shown.id != id or (old @team.poems).any(poem => poem.id == id and poem.title == shown.title)
  }

  claim if succeeds {
    @bout.performed == (old @bout.performed).filter(past => past.poem != id)
  } else {
    identical(self, old self)
  }

  claim @keeps_team_rules_and_absences(old self) and identical(@tournament, old @tournament)

  check_round(self, seen, id)
  @bout.take_back(id)
}

pub fn Notebook.set_present(edit self, seen: Poet, is_present: Bool) {
  claim succeeds == (old @team.poets).has(seen)
  claim every id: PoetId {
    @bout.absent.has(id)
      == if succeeds and id == seen.id { not is_present } else { (old @bout.absent).has(id) }
  }

  claim @bout.rules == old @bout.rules and @bout.performed == old @bout.performed
  claim identical(@team, old @team) and identical(@tournament, old @tournament)

  check_poet(@team, seen)
  @bout.set_present(seen.id, is_present)
}

pub fn Notebook.delete_poem(edit self, seen: Poem) {
  claim every was in old @team.poems { was == seen or @team.poems.has(was) }

  spec is_performed = any past in old @bout.performed { past.poem == seen.id }
  spec has_competed = any earlier in (old self).earlier_bouts() {
    any past in earlier.performed { past.poem == seen.id }
  }

  claim succeeds == ((old @team.poems).has(seen) and not is_performed and not has_competed)
  claim if fails {
    identical(@team, old @team)
  } else {
    @team.poems == (old @team.poems).filter(poem => poem.id != seen.id)
  }

  claim identical(@bout, old @bout) and @earlier_bouts() == (old self).earlier_bouts()
  claim every poem in @team.poems { @held().has(poem.id) == (old self).held().has(poem.id) }
  claim if (old self).is_sound() { @is_sound() }

  if not @team.poems.has(seen) { fail Refusal.out_of_date }
  if @reason_to_keep_poem(seen.id) is some(reason) { fail reason }
  @team.remove_poem(seen.id)

  // A hold on a deleted poem would get every later backup refused.
  if edit @tournament is some(under_way) { under_way.set_held(seen.id, false) }
}

pub fn Notebook.reason_to_keep_poem(self, id: PoemId) -> PoemInUse? {
  if @last_bout_with_poem(id) is some(number) { return :in_earlier_bout(number) }
  if @bout.has_performed(id) { :on_set_list } else { none }
}

pub fn Notebook.remove_poet(edit self, seen: Poet) {
  claim every was in old @team.poets {
    @team.poets.has(was) or every past in @bout.performed { not past.cast.has(was.id) }
  }

  spec has_performed = any past in old @bout.performed { past.cast.has(seen.id) }
  spec has_competed = any earlier in (old self).earlier_bouts() {
    any past in earlier.performed { past.cast.has(seen.id) }
  }

  spec is_cast = (old @team.poems).any(poem => poem.cast.has(seen.id))
  claim fails == (not (old @team.poets).has(seen) or has_performed or has_competed or is_cast)
  claim if fails {
    identical(@team, old @team)
  } else {
    @team.poets == (old @team.poets).filter(poet => poet.id != seen.id)
  }

  claim identical(@bout, old @bout) and identical(@tournament, old @tournament)

  check_poet(@team, seen)
  if @last_bout_with_poet(seen.id) is some(number) { fail PoetInUse.in_earlier_bout(number) }
  if @bout.appearances(seen.id) > 0 { fail PoetInUse.on_set_list }
  @team.remove_poet(seen.id)
}

pub fn Notebook.start_new_bout(edit self, seen: Notebook) {
  spec is_as_seen = old @bout.performed == seen.bout.performed
    and every past in seen.bout.performed { past.has_same_title_and_names(old @team, seen.team) }
  claim succeeds == (old @tournament is none and is_as_seen)
  claim if succeeds { @bout.performed.is_empty() } else { identical(self, old self) }
  claim @keeps_team_rules_and_absences(old self)
  claim identical(@tournament, old @tournament)

  // No poem comes back on offer unless its title was on the set list that she was asked about.
  claim every poem in @team.poems {
    if (old self).is_used_up(poem) and not @is_used_up(poem) {
      any shown in seen.team.poems { shown.title == poem.title and seen.is_used_up(shown) }
    }
  }

  check_set_list(self, seen)

  // In a tournament this would forget a set list that later bouts depend on.
  if @tournament is not none { fail Refusal.out_of_date }
  @bout.start_over()
}

pub spec fn Notebook.keeps_team_rules_and_absences(self, was: Notebook) -> Bool {
  @team == was.team and @bout.rules == was.bout.rules and @bout.absent == was.bout.absent
}

pub spec fn Notebook.is_used_up(self, poem: Poem) -> Bool {
  @is_spent(poem.id) or any past in @bout.performed { past.poem == poem.id }
}
