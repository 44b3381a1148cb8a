// The poems that can go on next, and what each would cost in later rounds.
import ./bout { Bout }
import ./lineup { find_lineup, has_unique_ids, is_lineup, is_unfillable }
import ./poem { Mood, Poem }
import ./team { Team }
import ./timing { Overtime, count_overtime }

pub data Choice {
  poem: Poem,
  overtime: Overtime,
  next: Bout,           // The bout as it would be after this poem.
  finish: List<Poem>?,  // One way to fill the later rounds, if there's any.
  bars: List<Poem>,     // The other poems that the rules would stop allowing.
  strands: List<Poem>,  // Those that would still be allowed, but would turn into dead ends.
  leaves: List<Poem>,   // Those that could still be part of a full bout.
}

pub fn Choice.is_dead_end(self) -> Bool { @finish is none }

// The moods that this choice would use up or rule out for the rest of the bout.
pub fn Choice.moods_lost(self) -> List<Mood> {
  gone = [@poem] + @bars + @strands
  Mood.all.filter(mood => has_mood(gone, mood) and not has_mood(@leaves, mood))
}

fn has_mood(poems: [Poem], mood: Mood) -> Bool { poems.any(poem => poem.moods.has(mood)) }

pub spec fn Choice.is_truthful(self, bout: Bout, pool: [Poem]) -> Bool {
  @next.follows(bout, @poem)
    and @overtime.runs == @poem.rehearsals.size
    and @overtime.over
      == @poem.rehearsals.count(run => run > bout.rules.time_limit + bout.rules.grace)
    and (if @finish is some(plan) {
      is_lineup(@next, pool, plan)
    } else {
      is_unfillable(@next, pool)
    })
    and every other in pool {
      @bars.has(other) == (other.id != @poem.id and bout.allows(other) and not @next.allows(other))
    }
}

// Returns every poem that the rules allow next, with the least likely to run over first and the
// dead ends last.
pub fn list_choices(bout: Bout, team: Team) -> List<Choice> {
  claim every choice in result { team.poems.has(choice.poem) and bout.allows(choice.poem) }
  claim every poem in team.poems {
    if bout.allows(poem) { result.any(choice => choice.poem == poem) }
  }

  claim every choice in result { choice.is_truthful(bout, team.poems) }

  // Whatever the rules say, nobody is sent on to repeat a poem, or with a poet missing.
  claim every choice in result { bout.performed.all(past => past.poem != choice.poem.id) }
  claim every choice in result { bout.absent.all(poet => not choice.poem.cast.has(poet)) }

  pool = team.safest_first(bout.rules.cutoff())
  workable = workable_poems(bout, pool)
  choices = pool.filter(poem => bout.allows(poem)).map(poem => weigh(poem, bout, pool, workable))
  prove every choice in choices { choice.is_truthful(bout, team.poems) } by {
    order_is_ignored(choice, bout, pool, team.poems)
  }

  choices.sorted_by(choice => choice.is_dead_end())
}

fn weigh(poem: Poem, bout: Bout, pool: [Poem], workable: [Poem]) -> Choice {
  proved require has_unique_ids(pool)
  claim result.poem == poem and result.is_truthful(bout, pool)

  next = bout.after(poem) else panic("only an allowed poem is weighed")
  finish = find_lineup(next, pool)
  var leaves = List<Poem>(), strands = List<Poem>()
  if finish is not none {
    leaves = workable_poems(next, pool)
    strands = workable.filter(other => next.allows(other) and not leaves.has(other))
  }

  overtime = count_overtime(poem.rehearsals, bout.rules.cutoff())
  bars = pool.filter(other => other.id != poem.id and bout.allows(other) and not next.allows(other))
  Choice { poem, overtime, next, finish, bars, strands, leaves }
}

// The poems that are allowed next, and aren't dead ends.
fn workable_poems(bout: Bout, pool: [Poem]) -> List<Poem> {
  proved require has_unique_ids(pool)

  pool.filter(poem => bout.after(poem) is some(next) and find_lineup(next, pool) is not none)
}

proof fn order_is_ignored(choice: Choice, bout: Bout, pool: [Poem], reordered: [Poem]) {
  require choice.is_truthful(bout, pool), every poem: Poem { pool.has(poem) == reordered.has(poem) }
  claim choice.is_truthful(bout, reordered)
}
