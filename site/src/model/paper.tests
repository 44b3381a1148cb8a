// A slow model of a notebook, as a coach might keep it on paper. It has its own records and its own
// counting, and looks ahead by trying every set of poems.
import ./choices { Choice }
import ./poem { Mood, Poem, PoemId, PoetId }
import ./rules { Rules }
import ./timing { Elapsed }

pub data PaperBout { played: List<Poem>, may_be_repeated: Bool = false }

pub data Paper {
  rules: Rules = Rules {},
  poets: List<PoetId> = [],
  away: List<PoetId> = [],
  poems: List<Poem> = [],
  played: List<Poem> = [],  // Each as it was when it went on.
  is_in_tournament: Bool = false,
  earlier: List<PaperBout> = [],
  held: List<PoemId> = [],
}

// The numbers of the earlier bouts that bar this poem.
pub fn Paper.barring(self, id: PoemId) -> List<Int> {
  var numbers = List<Int>()
  for at, bout in @earlier {
    if not bout.may_be_repeated and bout.played.any(past => past.id == id) { numbers.push(at + 1) }
  }

  numbers
}

// The number of the latest earlier bout that had such a poem.
pub fn Paper.latest_bout_where(self, is_wanted: fn(Poem) -> Bool) -> Int? {
  for number in reverse 1..=@earlier.size {
    if @earlier[number - 1].played.any(is_wanted) { return number }
  }

  none
}

// A limit that was tightened too late may be broken already, but this poem mustn't make that worse.
pub fn Paper.can_follow(self, before: [Poem], poem: Poem) -> Bool {
  set = before + [poem]
  groups = set.count(other => other.cast.size > 1)
  unplayed = @rules.rounds - set.size
  is_solo = poem.cast.size == 1
  if unplayed < 0 or before.any(other => other.id == poem.id) { return false }
  if not @barring(poem.id).is_empty() { return false }
  if is_solo and groups + unplayed < @rules.min_groups { return false }
  if not is_solo and groups > @rules.max_groups { return false }

  for poet in poem.cast {
    theirs = set.filter(other => other.cast.has(poet))
    if @away.has(poet) or theirs.size > @rules.max_appearances { return false }
    if is_solo and theirs.count(other => other.cast.size == 1) > @rules.max_solos { return false }
  }

  true
}

pub fn Paper.allowed(self) -> List<Poem> { @poems.filter(poem => @can_follow(@played, poem)) }

// Every way to fill the rounds that are left after `plan`.
fn Paper.lineups(self, plan: List<Poem>, candidates: [Poem]) -> List<List<Poem>> {
  if @played.size + plan.size >= @rules.rounds { return [plan] }
  var found = List<List<Poem>>()
  for at, poem in candidates {
    if @can_follow(@played + plan, poem) {
      found.append(@lineups(plan + [poem], candidates[at + 1..]))
    }
  }

  found
}

fn ids(poems: [Poem]) -> List<Int> { poems.map(poem => Int(poem.id)).sorted() }

pub fn Paper.check(self, choices: [Choice]) {
  expect ids(choices.map(choice => choice.poem)) == ids(@allowed())
  lineups = @lineups([], @poems)
  for choice in choices {
    runs = choice.poem.rehearsals
    expect @poems.has(choice.poem) and choice.overtime.runs == runs.size
    expect choice.overtime.over
      == runs.count(run => run - Elapsed(@rules.time_limit) > Elapsed(@rules.grace))
    @check_cost(choice, lineups)
    @check_flag(choice, lineups)
  }
}

fn Paper.check_flag(self, choice: Choice, lineups: [List<Poem>]) {
  kept = lineups.filter(lineup => lineup.has(choice.poem))
  sparing = kept.filter(lineup => lineup.all(poem => poem == choice.poem or not @held.has(poem.id)))
  expect choice.needs_held == (not kept.is_empty() and sparing.is_empty())
  expect choice.needs_held == (choice.finish else []).any(poem => @held.has(poem.id))
}

// `before` is the same choices, in the order that they'd have with no holds.
pub fn Paper.check_order(self, choices: [Choice], before: [Choice]) {
  var groups = List.filled(4, List<PoemId>())
  for choice in before {
    id = choice.poem.id
    is_late = @held.has(id) or choices.any(now => now.poem.id == id and now.needs_held)
    groups[(if choice.is_dead_end() { 2 } else { 0 }) + (if is_late { 1 } else { 0 })].push(id)
  }

  expect choices.map(choice => choice.poem.id) == groups.flat_map(group => group)
}

fn Paper.check_cost(self, choice: Choice, lineups: [List<Poem>]) {
  others = @allowed().filter(poem => poem != choice.poem)
  kept = lineups.filter(lineup => lineup.has(choice.poem))
  barred = others.filter(poem => not @can_follow(@played + [choice.poem], poem))
  left = others.filter(poem => kept.any(lineup => lineup.has(poem)))
  expect choice.is_dead_end() == kept.is_empty()
  expect ids(choice.bars) == ids(barred) and ids(choice.leaves) == ids(left)

  finish = choice.finish else {
    expect choice.strands.is_empty()
    return
  }

  expect kept.any(lineup => ids(lineup) == ids([choice.poem] + finish))
  stranded =
    others.filter(poem => lineups.any(lineup => lineup.has(poem)) and not (barred + left).has(poem))
  expect ids(choice.strands) == ids(stranded)

  gone = ([choice.poem] + barred + stranded).flat_map(poem => poem.moods)
  open = left.flat_map(poem => poem.moods)
  expect choice.moods_lost() == Mood.all.filter(mood => gone.has(mood) and not open.has(mood))
}
