// Running a tournament: going from bout to bout, and which poems are spent or held.
part of notebook

pub fn Notebook.earlier_bouts(self) -> [EarlierBout] {
  claim if @tournament is some(under_way) { result == under_way.earlier } else { result.is_empty() }

  if @tournament is some(under_way) { under_way.earlier } else { [] }
}

// A bout has a number only in a tournament.
pub fn Notebook.bout_number(self) -> Int? {
  @tournament.map(under_way => under_way.earlier.size + 1)
}

fn Notebook.last_bout_with_poem(self, id: PoemId) -> Int? {
  @earlier_bouts().find_last_where(earlier => earlier.has_poem(id)).map(at => at + 1)
}

fn Notebook.last_bout_with_poet(self, id: PoetId) -> Int? {
  @earlier_bouts().find_last_where(earlier => earlier.has_poet(id)).map(at => at + 1)
}

pub fn Notebook.start_tournament(edit self) {
  claim succeeds == (old @tournament is none)
  claim if succeeds {
    @tournament is not none and @earlier_bouts().is_empty() and @held().is_empty()
  } else {
    identical(self, old self)
  }

  claim identical(@team, old @team) and identical(@bout, old @bout)

  if @tournament is not none { fail Refusal.out_of_date }
  @tournament = Tournament()
}

pub fn Notebook.start_next_bout(edit self, seen: Notebook) {
  spec is_as_seen = seen.tournament is not none
    and (old self).bout_number() == seen.bout_number()
    and old @bout.performed == seen.bout.performed
    and (old @bout).open_rounds() == seen.bout.open_rounds()
    and every past in seen.bout.performed { past.has_same_title_and_names(old @team, seen.team) }
  claim succeeds == (is_as_seen and not seen.bout.performed.is_empty())
  claim if succeeds { @bout.performed.is_empty() } else { identical(self, old self) }
  claim @keeps_team_rules_and_absences(old self)
  claim if succeeds {
    @earlier_bouts().last() is some(ended)
      and @earlier_bouts() == (old self).earlier_bouts() + [ended]
      and ended.performed == old @bout.performed
      and not ended.may_be_repeated
  }

  claim @held() == (old self).held()

  // Nothing that has just been performed, or was spent already, comes back.
  claim every id: PoemId {
    was_performed = any past in old @bout.performed { past.poem == id }
    if succeeds { @is_spent(id) == (was_performed or (old self).is_spent(id)) }
  }

  check_set_list(self, seen)

  // The question also gave the bout's number, and how many rounds were open.
  if @bout_number() != seen.bout_number() { fail Refusal.out_of_date }
  if @bout.rounds_left() != seen.bout.rounds_left() { fail Refusal.out_of_date }
  if @bout.performed.is_empty() { fail NotAllowed {} }
  edit under_way = @tournament else fail Refusal.out_of_date
  under_way.record(@bout)
  @bout.start_over()
}

pub fn Notebook.reopen_last_bout(edit self) {
  claim succeeds == ((old @bout.performed).is_empty() and not (old self).earlier_bouts().is_empty())
  claim if succeeds {
    (old self).earlier_bouts().last() is some(latest)
      and @earlier_bouts() + [latest] == (old self).earlier_bouts()
      and @bout.performed == latest.performed
      and @keeps_team_rules_and_absences(old self)
  } else {
    identical(self, old self)
  }

  claim @held() == (old self).held() and (@tournament is none) == (old @tournament is none)

  if not @bout.performed.is_empty() { fail NotAllowed {} }
  edit under_way = @tournament else fail NotAllowed {}
  @bout.resume(under_way.remove_latest() else fail NotAllowed {})
}

pub fn Notebook.end_tournament(edit self, seen: Notebook) {
  spec is_as_seen = old @tournament == seen.tournament and every earlier in seen.earlier_bouts() {
    every past in earlier.performed { past.has_same_title_and_names(old @team, seen.team) }
  }

  claim succeeds == (old @tournament is not none and is_as_seen)
  claim if succeeds { @tournament is none } else { identical(self, old self) }
  claim identical(@team, old @team) and identical(@bout, old @bout)

  check_tournament(self, seen)
  @tournament = none
}

// Turns the switch of bout `number`.
pub fn Notebook.set_repeatable(edit self, seen: Notebook, number: Int, is_on: Bool) {
  spec before = (old self).earlier_bouts()
  spec is_as_seen = 1 <= number <= min(before.size, seen.earlier_bouts().size)
    and before[number - 1].performed == seen.earlier_bouts()[number - 1].performed
    and every past in before[number - 1].performed {
      past.has_same_title_and_names(old @team, seen.team)
    }

  claim succeeds == is_as_seen
  claim identical(@team, old @team) and identical(@bout, old @bout)
  claim @earlier_bouts().size == before.size and @held() == (old self).held()
  claim every at, was in before {
    now = @earlier_bouts()[at]
    now.performed == was.performed
      and now.may_be_repeated
        == if succeeds and at + 1 == number { is_on } else { was.may_be_repeated }
  }

  check_earlier_bout(self, seen, number)
  edit under_way = @tournament else fail Refusal.out_of_date
  under_way.set_repeatable(number, is_on)
}

pub spec fn Notebook.is_spent(self, id: PoemId) -> Bool {
  any earlier in @earlier_bouts() { earlier.spends(id) }
}

// Returns the number of the latest bout that bars this poem, or none if it isn't spent.
pub fn Notebook.spent_in(self, id: PoemId) -> Int? {
  claim (result is not none) == @is_spent(id)
  claim if result is some(number) {
    1 <= number <= @earlier_bouts().size
      and @earlier_bouts()[number - 1].spends(id)
      and every later in @earlier_bouts()[number..] { not later.spends(id) }
  }

  at = try @earlier_bouts().find_last_where(it => not it.may_be_repeated and it.has_poem(id))
  at + 1
}

// Whatever is done to the team or to the bout and its rules, the same poems are spent.
pub proof fn only_the_tournament_spends(notebook: Notebook, team: Team, bout: Bout, id: PoemId) {
  claim Notebook { ..notebook, team, bout }.is_spent(id) == notebook.is_spent(id)
}

pub fn Notebook.held(self) -> [PoemId] {
  claim if @tournament is some(under_way) { result == under_way.held } else { result.is_empty() }

  if @tournament is some(under_way) { under_way.held } else { [] }
}

pub fn Notebook.set_held(edit self, seen: Poem, is_held: Bool) {
  spec is_as_seen = (old @team.poems).any(poem => poem.id == seen.id and poem.title == seen.title)
  claim succeeds == (old @tournament is not none and is_as_seen)
  claim every other: PoemId {
    @held().has(other)
      == if succeeds and other == seen.id { is_held } else { (old self).held().has(other) }
  }

  claim identical(@team, old @team) and identical(@bout, old @bout)
  claim @earlier_bouts() == (old self).earlier_bouts()

  check_poem(@team, seen)
  edit under_way = @tournament else fail Refusal.out_of_date
  under_way.set_held(seen.id, is_held)
}
