// Plays out random nights, in which anything may change between rounds. Each change is made in a
// notebook and on paper, and the two are then compared.
import random
import ./choices { Choice, list_choices }
import ./paper { Paper, PaperBout }
import ./poem { Mood, PoetId }
import ./team { Details }
import ./timing { Elapsed, RunTime }

// The model takes up to twice as long for each poem.
const max_poems = 10

data Night { rng: random.Rng, notebook: Notebook, paper: Paper }

test "a night of random changes agrees with the notebook on paper" (seed: u32) {
  set_time_limit(120s)
  play(seed, has_tournaments: false)
}

test "so does a night of tournaments" (seed: u32) {
  set_time_limit(120s)
  play(seed, has_tournaments: true)
}

test "so does a night that tries to mark a removed poet as here" {
  play(12906, has_tournaments: false)
}

fn play(seed: u32, has_tournaments: Bool) {
  var night = Night { rng: random.new(seed), notebook: Notebook.blank(), paper: Paper {} }
  for _ in 0..=night.rng.below(7) { night.add_poet() }
  for _ in 0..night.rng.below(2 * max_poems) { night.add_poem() }
  night.change_rules()
  night.compare()
  for _ in 0..40 {
    night.change_something()
    night.compare()
    if not has_tournaments { continue }
    night.change_tournament()
    night.compare()
  }

  expect Notebook.from_backup(json.encode(night.notebook)) == night.notebook
}

fn Night.compare(self) {
  (team, bout) = (@notebook.team, @notebook.bout)
  expect team.poems == @paper.poems and team.poets.map(poet => poet.id) == @paper.poets
  expect bout.performed.map(past => (past.poem, past.cast))
    == @paper.played.map(past => (past.id, past.cast))
  choices = list_choices(@notebook)
  @paper.check(choices)
  expect (@notebook.tournament is not none) == @paper.is_in_tournament
  if @paper.is_in_tournament { @compare_tournament(choices) }
}

fn Night.compare_tournament(self, choices: [Choice]) {
  expect @notebook.bout_number() == @paper.earlier.size + 1
  for at, earlier in @notebook.earlier_bouts() {
    expect earlier.performed.map(past => (past.poem, past.cast))
      == @paper.earlier[at].played.map(past => (past.id, past.cast))
  }

  var released = copy @notebook
  for listed in @paper.poems {
    expect @notebook.spent_in(listed.id) == @paper.barring(listed.id).last()
    expect @notebook.held().has(listed.id) == @paper.held.has(listed.id)
    released.set_held(listed, false)
  }

  @paper.check_order(choices, list_choices(released))
}

fn Night.change_tournament(edit self) {
  if not @paper.is_in_tournament {
    @notebook.start_tournament()
    @paper.is_in_tournament = true
    return
  }

  match @rng.below(20) {
    0..=3 => @start_next_bout()
    4 => @reopen_last_bout()
    5..=9 => if not @paper.earlier.is_empty() { @flip_switch(@rng.below(@paper.earlier.size)) }
    10..=18 => if pick(edit @rng, @paper.poems) is some(listed) {
      @set_held(listed, @rng.below(3) > 0)
    }
    else => {
      @notebook.end_tournament(copy @notebook)
      @paper = Paper { ..@paper, is_in_tournament: false, earlier: [], held: [] }
    }
  }
}

fn Night.start_next_bout(edit self) {
  seen = copy @notebook
  if @paper.played.is_empty() {
    expect @notebook.start_next_bout(seen) fails NotAllowed {}
  } else {
    @notebook.start_next_bout(seen)
    @paper.earlier.push(PaperBout { played: replace(edit @paper.played, []) })
  }
}

fn Night.reopen_last_bout(edit self) {
  if @paper.played.is_empty() and @paper.earlier.pop() is some(latest) {
    @notebook.reopen_last_bout()
    @paper.played = latest.played
  } else {
    expect @notebook.reopen_last_bout() fails NotAllowed {}
  }
}

fn Night.flip_switch(edit self, at: Int) {
  is_on = not @paper.earlier[at].may_be_repeated
  @notebook.set_repeatable(copy @notebook, at + 1, is_on)
  @paper.earlier[at].may_be_repeated = is_on
}

fn Night.set_held(edit self, listed: Poem, is_held: Bool) {
  @notebook.set_held(listed, is_held)
  if is_held { @paper.held.push(listed.id) } else { @paper.held.retain(id => id != listed.id) }
}

fn Night.change_something(edit self) {
  if @paper.poems.is_empty() { return @add_poem() }
  at = @rng.below(@paper.poems.size)
  poet = @paper.poets[@rng.below(@paper.poets.size)]
  match @rng.below(24) {
    0..=6 => if pick(edit @rng, @paper.allowed()) is some(allowed) { @perform(allowed) }
    7 => @perform(copy @paper.poems[at])
    8 | 9 => if pick(edit @rng, @paper.played) is some(past) { @take_back(past.id) }
    10 | 11 => @set_present(poet, false)
    12 | 13 => @set_present(pick(edit @rng, @paper.away) else poet, true)
    14 | 15 => @change_rules()
    16 | 17 => @revise_poem(at)
    18 => @add_poem()
    19 => @delete_poem(at)
    20 => @add_runs(at)
    21 => @remove_run(at)
    22 => if @paper.poets.size == 1 or @rng.below(3) == 0 {
      @add_poet()
    } else {
      @remove_poet(poet)
    }
    else => @start_over()
  }
}

fn Night.perform(edit self, chosen: Poem) {
  if @paper.allowed().has(chosen) {
    @notebook.perform(chosen)
    @paper.played.push(chosen)
  } else {
    expect @notebook.perform(chosen) fails NotAllowed {}
  }
}

fn Night.take_back(edit self, id: PoemId) {
  @notebook.take_back(copy @notebook, id)
  @paper.played.retain(past => past.id != id)
}

fn Night.start_over(edit self) {
  if @paper.is_in_tournament {
    expect @notebook.start_new_bout(copy @notebook) fails Refusal.out_of_date
  } else {
    @notebook.start_new_bout(copy @notebook)
    @paper.played = []
  }
}

// A poet who was removed while they were away is still among the absent, and can't be marked.
fn Night.set_present(edit self, poet: PoetId, is_present: Bool) {
  if not @paper.poets.has(poet) {
    expect @notebook.set_present(@poet(poet), is_present) fails Refusal.poet_unrecognized
    return
  }

  @notebook.set_present(@poet(poet), is_present)
  if is_present { @paper.away.retain(other => other != poet) } else { @paper.away.push(poet) }
}

// Tight limits make the most dead ends, but every setting can come up.
fn Night.change_rules(edit self) {
  most = if @rng.below(4) == 0 { 6 } else { 2 }
  @paper.rules = Rules {
    rounds: 1 + @rng.below(6),
    time_limit: 179 + @rng.below(3),
    grace: @rng.below(3),
    max_appearances: 1 + @rng.below(most),
    max_solos: @rng.below(most + 1),
    min_groups: @rng.below(most + 1),
    max_groups: @rng.below(7),
  }

  @notebook.bout.change_rules(copy @notebook.bout.rules, @paper.rules)
}

// The paper has only the poets' ids.
fn Night.poet(self, id: PoetId) -> Poet { Poet { id, name: @notebook.team.name_of(id) } }

fn Night.add_poet(edit self) {
  name = "After {@paper.poets.last().map(id => Int(id)) else 0}"
  @paper.poets.push(@notebook.team.add_poet(name).id)
}

fn Night.remove_poet(edit self, poet: PoetId) {
  seen = @poet(poet)
  titles = @paper.poems.filter(listed => listed.cast.has(poet)).map(listed => listed.title)
  if @paper.latest_bout_where(past => past.cast.has(poet)) is some(number) {
    expect @notebook.remove_poet(seen) fails PoetInUse.in_earlier_bout(number)
  } else if @paper.played.any(past => past.cast.has(poet)) {
    expect @notebook.remove_poet(seen) fails PoetInUse.on_set_list
  } else if not titles.is_empty() {
    expect @notebook.remove_poet(seen) fails PoetInUse.in_poems(titles)
  } else {
    @notebook.remove_poet(seen)
    @paper.poets.retain(other => other != poet)
  }
}

fn Night.add_poem(edit self) {
  if @paper.poems.size == max_poems { return }
  (details, runs) = (@draw_details(), @draw_runs())
  if @paper.poems.any(other => is_titled(other, details.title)) {
    expect @notebook.team.add_poem(details, runs) fails Refusal.title_taken
  } else {
    @paper.poems.push(written_down(@notebook.team.add_poem(details, runs), details, runs))
  }
}

fn Night.revise_poem(edit self, at: Int) {
  (was, details) = (copy @paper.poems[at], @draw_details())
  if @paper.poems.any(other => other != was and is_titled(other, details.title)) {
    expect @notebook.team.revise_poem(was, details) fails Refusal.title_taken
  } else {
    @notebook.team.revise_poem(was, details)
    @paper.poems[at] = written_down(was.id, details, was.rehearsals)
  }
}

fn Night.delete_poem(edit self, at: Int) {
  listed = copy @paper.poems[at]
  if @paper.latest_bout_where(past => past.id == listed.id) is some(number) {
    expect @notebook.delete_poem(listed) fails PoemInUse.in_earlier_bout(number)
  } else if @paper.played.any(past => past.id == listed.id) {
    expect @notebook.delete_poem(listed) fails PoemInUse.on_set_list
  } else {
    @notebook.delete_poem(listed)
    _ = @paper.poems.remove(at)
  }
}

fn Night.add_runs(edit self, at: Int) {
  runs = @draw_runs()
  @notebook.team.add_rehearsals(@paper.poems[at], runs)
  @paper.poems[at].rehearsals += runs
}

// The place and the time may be stale, as when another tab has changed the list.
fn Night.remove_run(edit self, at: Int) {
  (place, stale) = (@rng.below(3), @draw_run())
  run = if @rng.below(4) == 0 { @paper.poems[at].rehearsals.get(place) else stale } else { stale }
  @notebook.team.remove_rehearsal(@paper.poems[at], place, run)
  edit runs = @paper.poems[at].rehearsals
  if place < runs.size and runs[place] == run { runs.remove_range(place, place + 1) }
}

// There are few titles, each with two spellings, so that some clash.
fn Night.draw_details(edit self) -> Details {
  title = "{if @rng.below(2) == 0 { "Poem" } else { " POEM" }} {@rng.below(30)}"
  var poets = copy @notebook.team.poets
  @rng.shuffle(edit poets)
  size = if @rng.below(3) == 0 { 1 } else { 1 + @rng.below(poets.size) }
  Details { title, cast: poets[..size], moods: Mood.all.filter(_ => @rng.below(4) == 0) }
}

// Half are whole seconds. The rest have a fraction at either end of rounding down, or up.
fn Night.draw_run(edit self) -> RunTime {
  hundredths = if @rng.below(2) == 0 { 0 } else { [1, 49, 50, 99][@rng.below(4)] }
  Elapsed(180 + @rng.below(4)) + Elapsed.units(hundredths)
}

fn Night.draw_runs(edit self) -> List<RunTime> { List.filled_by(@rng.below(5), _ => @draw_run()) }

fn is_titled(listed: Poem, typed: Str) -> Bool { listed.title.equals_no_case_ascii(typed.trim()) }

fn written_down(id: PoemId, details: Details, rehearsals: [RunTime]) -> Poem {
  cast = details.cast.map(poet => poet.id).sorted_by(poet => Int(poet))
  Poem { id, title: details.title.trim(), cast, moods: details.moods, rehearsals }
}

fn pick<T: Copy>(edit rng: random.Rng, items: [T]) -> T? {
  if items.is_empty() { none } else { items[rng.below(items.size)] }
}
