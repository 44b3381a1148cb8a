// The team's poets and their repertoire.
import json { Json }
import unicode
import ./names { find_repeat, is_same_name, reading_key }
import ./poem { Cast, Mood, Poem, PoemId, PoetId }
import ./refusal { PoetInUse, Refusal }
import ./seen { check_poem }
import ./timing { RunTime, count_overtime }

pub data Poet { key id: PoetId, name: Text }

// What a coach writes about a poem, apart from its rehearsals. The cast has names as well as ids,
// since Undo or a restore in another tab can give a poet's id to someone else.
pub data Details { title: Text, first_line: Text = "", cast: List<Poet>, moods: List<Mood> = [] }

// If a performer were dropped, the poem could be offered while that poet was away.
pub spec fn Details.describes(self, poem: Poem) -> Bool {
  is_permutation(poem.cast, @cast.map(poet => poet.id))
    and poem.moods == @moods
    and poem.title == unicode.trim(@title)
    and poem.first_line == unicode.trim(@first_line)
}

pub type Team {
  pub readonly poets: List<Poet> = [],
  pub readonly poems: List<Poem> = [],
  next_id: Int = 1,
}
  // allow(slow-guard): A team has only a handful of poets.
  claim every at, poet in @poets {
    every earlier in 0..at { @poets[earlier].id != poet.id }
  }
  // allow(slow-guard): A repertoire has only some dozens of poems.
  claim every at, poem in @poems {
    every earlier in 0..at { @poems[earlier].id != poem.id }
  }
  claim every poet in @poets { Int(poet.id) < @next_id }
  claim every poem in @poems { Int(poem.id) < @next_id }
  // A performer who wasn't on the team could never be marked as away.
  // allow(slow-guard): A team has only a handful of poets.
  claim every poem in @poems {
    every id in poem.cast { @poets.any(poet => poet.id == id) }
  }
  // No change makes two titles or two names the same. Backups weren't always checked for that, so
  // a saved team may have such a pair, and it still has to open.
  claim every method {
    if (old self).has_distinct_titles() { @has_distinct_titles() }
  }
  claim every method {
    if (old self).has_distinct_names() { @has_distinct_names() }
  }
  // A poem's runs change only when the coach adds or removes one.
  claim every method except [add_rehearsals, remove_rehearsal] {
    every was in old @poems {
      every now in @poems { now.id != was.id or now.rehearsals == was.rehearsals }
    }
  }
  // Nor does any edit but a poem's own take a performer out of it.
  claim every method except [revise_poem] {
    every was in old @poems {
      every now in @poems { now.id != was.id or now.cast == was.cast }
    }
  }
  claim every method except [remove_poem] {
    every was in old @poems { @poems.any(now => now.id == was.id) }
  }
  claim every method except [remove_poet] {
    every was in old @poets { @poets.any(now => now.id == was.id) }
  }

pub Team is Json

pub fn Team.new() -> Team {
  claim result.poets.is_empty() and result.poems.is_empty()

  Team {}
}

pub spec fn Team.has_distinct_titles(self) -> Bool {
  every one in @poems {
    every other in @poems {
      one.id == other.id or reading_key(one.title) != reading_key(other.title)
    }
  }
}

pub spec fn Team.has_distinct_names(self) -> Bool {
  every one in @poets {
    every other in @poets {
      one.id == other.id or reading_key(one.name) != reading_key(other.name)
    }
  }
}

// An id that hasn't been issued yet will go to a later poet or poem.
pub fn Team.has_issued(self, id: PoetId) -> Bool { Int(id) < @next_id }

pub fn Team.has_ids_to_spare(self) -> Bool { @next_id <= Int.max_value() / 2 }

pub fn Team.repeated_title(self) -> Text? {
  claim (result is none) == @has_distinct_titles()

  find_repeat(@poems.map(poem => reading_key(poem.title))).map(at => @poems[at].title)
}

pub fn Team.repeated_name(self) -> Text? {
  claim (result is none) == @has_distinct_names()

  find_repeat(@poets.map(poet => reading_key(poet.name))).map(at => @poets[at].name)
}

// Says whether any poem but this one has that title.
fn Team.is_title_taken(self, id: PoemId, title: Str) -> Bool {
  @poems.any(poem => poem.id != id and is_same_name(poem.title, title))
}

fn Team.is_name_taken(self, id: PoetId, name: Str) -> Bool {
  @poets.any(poet => poet.id != id and is_same_name(poet.name, name))
}

pub fn Team.poem(self, id: PoemId) -> Poem? { @poems.first_where(poem => poem.id == id) }

// Returns the poem that the coach saw, as it is now. Undo or a restore in another tab can give its
// id to a different poem, so its title has to match too.
pub fn Team.recognize(self, seen: Poem) -> Poem? {
  claim (result is none) == every poem in @poems { poem.id != seen.id or poem.title != seen.title }
  claim if result is some(poem) {
    @poems.has(poem) and poem.id == seen.id and poem.title == seen.title
  }

  @poems.first_where(poem => poem.id == seen.id and poem.title == seen.title)
}

// An old team may have two names that read the same, so the closer spelling comes first.
pub fn Team.poet_named(self, typed: Str) -> Poet? {
  claim (result is none) == every poet in @poets { reading_key(poet.name) != reading_key(typed) }
  claim if result is some(poet) {
    @poets.has(poet) and reading_key(poet.name) == reading_key(typed)
  }

  named = @poets.filter(poet => is_same_name(poet.name, typed))
  named.first_where(poet => unicode.name_key(poet.name) == unicode.name_key(typed))
    else named.first()
}

// A round that has been performed can name a poet who has left since.
pub fn Team.name_of(self, id: PoetId) -> Text {
  @poets.first_where(poet => poet.id == id)?.name else "A former poet"
}

pub fn Team.poems_with(self, id: PoetId) -> List<Poem> { @poems.filter(poem => poem.cast.has(id)) }

// What a poem's form opens with.
pub fn Team.details_of(self, poem: Poem) -> Details {
  // A field with a default is easily left out.
  claim result.title == poem.title and result.first_line == poem.first_line
  claim result.moods == poem.moods
  claim every poet: Poet {
    result.cast.has(poet) == (@poets.has(poet) and poem.cast.has(poet.id))
  }

  cast = @poets.filter(poet => poem.cast.has(poet.id))
  Details { title: poem.title, first_line: poem.first_line, cast, moods: poem.moods }
}

pub fn Team.safest_first(self, cutoff: Int) -> List<Poem> {
  @poems.sorted_by(poem => count_overtime(poem.rehearsals, cutoff).rank())
}

// A poet needs a name of their own, even in an old team that has another name twice.
pub spec fn Team.accepts_name(self, typed: Str, renamed: PoetId?) -> Bool {
  name = unicode.trim(typed)
  not name.is_empty() and every poet in @poets {
    poet.id == renamed or reading_key(poet.name) != reading_key(name)
  }
}

pub fn Team.add_poet(edit self, name: Str) -> ignorable Poet {
  claim succeeds == (old self).accepts_name(name, none)
  claim if succeeds { not (old self).has_issued(result.id) }
  claim if succeeds {
    @poets == old @poets + [result] and result.name == unicode.trim(name)
  }

  id = PoetId(@next_id)
  poet = Poet { id, name: @checked_name(id, name) }
  @poets.push(poet)
  @next_id += 1
  poet
}

pub fn Team.rename_poet(edit self, seen: Poet, name: Str) {
  claim succeeds == ((old @poets).has(seen) and (old self).accepts_name(name, seen.id))
  claim every was in old @poets { was == seen or @poets.has(was) }
  claim if succeeds { @poets.has(Poet { id: seen.id, name: unicode.trim(name) }) }

  at = @poets.find_where(poet => poet.id == seen.id) else fail Refusal.poet_unrecognized
  if @poets[at] != seen { fail Refusal.out_of_date }
  @poets[at].name = @checked_name(seen.id, name)
}

pub fn Team.remove_poet(edit self, id: PoetId) {
  claim fails == (old @poems).any(poem => poem.cast.has(id))
  claim if succeeds { @poets == (old @poets).filter(poet => poet.id != id) }

  theirs = @poems_with(id)
  if not theirs.is_empty() { fail PoetInUse.in_poems(theirs.map(poem => poem.title)) }
  @poets.retain(poet => poet.id != id)
}

// A poem needs a title of its own, and one or more different poets who are on the team as they
// were picked.
pub spec fn Team.accepts(self, details: Details, revised: PoemId?) -> Bool {
  title = unicode.trim(details.title)
  not title.is_empty()
    and (every poem in @poems {
      poem.id == revised or reading_key(poem.title) != reading_key(title)
    })
    and not details.cast.is_empty()
    and every member in details.cast {
      details.cast.count(other => other.id == member.id) == 1 and @poets.has(member)
    }
}

pub fn Team.add_poem(edit self, details: Details, rehearsals: [RunTime]) -> ignorable PoemId {
  claim succeeds == (old self).accepts(details, none)
  claim if fails { identical(self, old self) }
  claim if succeeds {
    @poems.last() is some(added)
      and @poems == old @poems + [added]
      and added.id == result
      and added.rehearsals == rehearsals
      and details.describes(added)
  }

  id = PoemId(@next_id)
  @poems.push(@checked_poem(id, details, rehearsals))
  @next_id += 1
  id
}

// The form doesn't show a poem's runs, so those may have changed since it opened.
pub fn Team.revise_poem(edit self, seen: Poem, details: Details) {
  // Nothing is overwritten that the coach hasn't seen.
  claim every at, was in old @poems { is_same_but_for_runs(was, seen) or @poems[at] == was }

  spec is_as_seen = (old @poems).any(poem => is_same_but_for_runs(poem, seen))
  claim succeeds == (is_as_seen and (old self).accepts(details, seen.id))

  // A revised poem is still the same poem to a bout, and keeps its rehearsals.
  claim @poems.size == old @poems.size
  claim every at, was in old @poems {
    @poems[at].id == was.id and @poems[at].rehearsals == was.rehearsals
  }

  claim every at, was in old @poems {
    if succeeds and was.id == seen.id { details.describes(@poems[at]) } else { @poems[at] == was }
  }

  at = @position_of(seen.id)
  if Poem { ..@poems[at], rehearsals: seen.rehearsals } != seen { fail Refusal.out_of_date }
  @poems[at] = @checked_poem(seen.id, details, @poems[at].rehearsals)
}

pub fn Team.remove_poem(edit self, id: PoemId) { @poems.retain(poem => poem.id != id) }

pub fn Team.add_rehearsals(edit self, seen: Poem, runs: [RunTime]) {
  claim succeeds == (old @poems).any(poem => poem.id == seen.id and poem.title == seen.title)
  claim @poets == old @poets and @poems.size == old @poems.size
  claim every at, was in old @poems {
    is_same_but_for_runs(@poems[at], was)
      and if was.id == seen.id and was.title == seen.title {
        @poems[at].rehearsals == was.rehearsals + runs
      } else {
        @poems[at] == was
      }
  }

  check_poem(self, seen)
  at = @position_of(seen.id)
  @poems[at].rehearsals.extend(runs)
}

// It takes the run's time as well as its place, since another tab may have changed the list.
pub fn Team.remove_rehearsal(edit self, seen: Poem, place: Int, run: RunTime) {
  claim succeeds == (old @poems).any(poem => poem.id == seen.id and poem.title == seen.title)
  claim @poets == old @poets and @poems.size == old @poems.size
  claim every at, was in old @poems {
    is_seen = was.id == seen.id and was.title == seen.title
    is_meant = is_seen and 0 <= place < was.rehearsals.size and was.rehearsals[place] == run
    is_same_but_for_runs(@poems[at], was)
      and if is_meant {
        @poems[at].rehearsals == was.rehearsals.without(place)
      } else {
        @poems[at] == was
      }
  }

  // Even from a stale list, removing a short run never hides a longer one.
  claim every at, was in old @poems {
    @poems[at].rehearsals.count(other => other > run) == was.rehearsals.count(other => other > run)
  }

  check_poem(self, seen)
  at = @position_of(seen.id)
  if @poems[at].rehearsals.get(place) == run { _ = @poems[at].rehearsals.remove(place) }
}

pub spec fn is_same_but_for_runs(now: Poem, was: Poem) -> Bool {
  now == Poem { ..was, rehearsals: now.rehearsals }
}

fn Team.position_of(self, id: PoemId) -> Int {
  @poems.find_where(poem => poem.id == id) else fail Refusal.poem_unrecognized
}

fn Team.checked_name(self, id: PoetId, typed: Str) -> Text {
  name = unicode.trim(typed)
  if name.is_empty() { fail Refusal.no_name }
  if @is_name_taken(id, name) { fail Refusal.name_taken }
  name
}

// Titles have to differ, since a poem that was entered twice could be offered twice.
fn Team.checked_poem(self, id: PoemId, details: Details, rehearsals: [RunTime]) -> Poem {
  title = unicode.trim(details.title)
  if title.is_empty() { fail Refusal.no_title }
  if @is_title_taken(id, title) { fail Refusal.title_taken }

  // The search for a lineup is quicker when equal casts are written in the same order.
  ids = details.cast.map(poet => poet.id)
  cast = Cast.of(ids.sorted_by(poet => Int(poet))) else fail Refusal.no_cast
  if not details.cast.all(poet => @poets.has(poet)) { fail Refusal.poet_unrecognized }
  Poem {
    id,
    title,
    first_line: unicode.trim(details.first_line),
    cast,
    moods: details.moods,
    rehearsals,
  }
}
