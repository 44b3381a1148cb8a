// The poems that can go on next, and what each would cost in later rounds.
import ./bout { Bout }
import ./lineup {
  always_uses_held, find_lineup, find_sparing_lineup, has_unique_ids, is_in_a_lineup, is_lineup,
  is_unfillable, workable_poems,
}
import ./notebook { Notebook }
import ./poem { Mood, Poem, PoemId }
import ./timing { Overtime, count_overtime }

pub data Choice {
  poem: Poem,
  overtime: Overtime,
  next: Bout,           // The bout as it would be after this poem.
  finish: List<Poem>?,  // One way to fill the later rounds, if there's any.
  bars: List<Poem>,     // The other poems that the rules would stop allowing.
  strands: List<Poem>,  // Those that would still be allowed, but would turn into dead ends.
  leaves: List<Poem>,   // Those that could still be part of a full bout.
  needs_held: Bool,     // The later rounds can be filled, but only by using a held poem.
}

pub fn Choice.is_dead_end(self) -> Bool { @finish is none }

// The moods that this choice would use up or rule out for the rest of the bout.
pub fn Choice.moods_lost(self) -> List<Mood> {
  claim every mood: Mood {
    result.has(mood)
      == ((any poem in [@poem] + @bars + @strands { poem.moods.has(mood) })
        and every poem in @leaves { not poem.moods.has(mood) })
  }

  claim result.all_distinct(mood => mood)

  gone = [@poem] + @bars + @strands
  Mood.all.filter(mood => has_mood(gone, mood) and not has_mood(@leaves, mood))
}

fn has_mood(poems: [Poem], mood: Mood) -> Bool { poems.any(poem => poem.moods.has(mood)) }

pub spec fn Choice.is_truthful(self, bout: Bout, pool: [Poem]) -> Bool {
  opaque  // Sorting the choices doesn't depend on any of this, and its proof gets lost in it.

  @next.follows(bout, @poem)
    and @overtime.runs == @poem.rehearsals.size
    and @overtime.over
      == @poem.rehearsals.count(run => run.units > 100 * (bout.rules.time_limit + bout.rules.grace))
    and (if @finish is some(plan) {
      is_lineup(@next, pool, plan)
    } else {
      is_unfillable(@next, pool)
    })
    and @has_true_bars(bout, pool)
    and @has_true_strands(bout, pool)
    and @has_true_leaves(pool)
    and @names_each_poem_once()
}

pub spec fn Choice.has_true_bars(self, bout: Bout, pool: [Poem]) -> Bool {
  every other: Poem {
    @bars.has(other)
      == (pool.has(other)
        and other.id != @poem.id
        and bout.permits([other])
        and not @next.permits([other]))
  }
}

// A dead end strands nothing, since its flag already says that no poem can save the bout.
pub spec fn Choice.has_true_strands(self, bout: Bout, pool: [Poem]) -> Bool {
  every other: Poem {
    is_lost = is_in_a_lineup(bout, pool, other) and not is_in_a_lineup(@next, pool, other)
    @strands.has(other) == (@finish is not none and is_lost and @next.permits([other]))
  }
}

pub spec fn Choice.has_true_leaves(self, pool: [Poem]) -> Bool {
  every other: Poem { @leaves.has(other) == is_in_a_lineup(@next, pool, other) }
}

// A lineup has a held poem exactly when its choice is flagged.
pub spec fn Choice.has_true_flag(self, pool: [Poem], held: [PoemId]) -> Bool {
  opaque

  @needs_held == (not is_unfillable(@next, pool) and always_uses_held(@next, pool, held))
    and if @finish is some(plan) {
      @needs_held == any poem in plan { held.has(poem.id) }
    }
}

// "Rules out 3" and "Leaves 5 poems" are the sizes of these lists.
pub spec fn Choice.names_each_poem_once(self) -> Bool {
  @bars.all_distinct(poem => poem.id)
    and @strands.all_distinct(poem => poem.id)
    and @leaves.all_distinct(poem => poem.id)
}

// No poem is lost without a word. Each that could have been in a full bout is counted just once,
// as ruled out or as left.
pub proof fn no_poem_is_lost_silently(choice: Choice, bout: Bout, pool: [Poem], other: Poem) {
  require choice.is_truthful(bout, pool), not choice.is_dead_end()
  require other.id != choice.poem.id, is_in_a_lineup(bout, pool, other)
  claim choice.leaves.has(other) != (choice.bars.has(other) or choice.strands.has(other))
  claim not (choice.bars.has(other) and choice.strands.has(other))
}

// The coach is told "nothing funny" only if no way to finish has a funny poem, and she's always
// told if there was such a way before this choice.
pub proof fn no_mood_is_lost_silently(choice: Choice, bout: Bout, pool: [Poem], mood: Mood) {
  require has_unique_ids(pool), pool.has(choice.poem)
  require choice.is_truthful(bout, pool), not choice.is_dead_end()

  spec was_open = any poem in pool { poem.moods.has(mood) and is_in_a_lineup(bout, pool, poem) }
  spec is_open = any poem in pool {
    poem.moods.has(mood) and is_in_a_lineup(choice.next, pool, poem)
  }

  claim if is_open { not choice.moods_lost().has(mood) }
  claim if was_open and not is_open { choice.moods_lost().has(mood) }
}

// The poems that a bout can count on, if its own rules allow them.
pub spec fn unspent_poems(notebook: Notebook) -> List<Poem> {
  notebook.team.poems.filter(poem => not notebook.is_spent(poem.id))
}

pub spec fn Choice.avoids_spent(self, notebook: Notebook) -> Bool {
  opaque

  not notebook.is_spent(@poem.id)
    and (every poem in @leaves { not notebook.is_spent(poem.id) })
    and if @finish is some(plan) {
      every poem in plan { not notebook.is_spent(poem.id) }
    }
}

// Returns every unspent poem that the rules allow next, with the least likely to run over first.
// Those that would use up a held poem come after the others, and the dead ends last.
pub fn list_choices(notebook: Notebook) -> List<Choice> {
  spec unspent = unspent_poems(notebook)
  claim every choice in result {
    unspent.has(choice.poem) and notebook.bout.allows(choice.poem)
  }

  claim every poem in unspent {
    if notebook.bout.allows(poem) { result.any(choice => choice.poem == poem) }
  }

  claim result.all_distinct(choice => choice.poem.id)
  claim every choice in result { choice.is_truthful(notebook.bout, unspent) }
  claim every choice in result { choice.is_dead_end() == is_unfillable(choice.next, unspent) }
  claim every choice in result { choice.has_true_flag(unspent, notebook.held()) }

  // Whatever the rules say, nobody is sent on to repeat a poem, or with a poet missing.
  claim every choice in result {
    notebook.bout.performed.all(past => past.poem != choice.poem.id)
  }

  claim every choice in result {
    notebook.bout.absent.all(poet => not choice.poem.cast.has(poet))
  }

  // Nor is a spent poem offered, or counted on for a later round.
  claim every choice in result { choice.avoids_spent(notebook) }

  (bout, held) = (notebook.bout, notebook.held())
  pool = pool_of(notebook)
  workable = workable_poems(bout, pool)
  choices =
    pool.filter(poem => bout.allows(poem)).map(poem => weigh(poem, bout, pool, workable, held))
  prove every poem in pool {
    if bout.allows(poem) { choices.any(choice => choice.poem == poem) }
  }

  prove every choice in choices {
    choice.is_truthful(bout, unspent)
      and choice.is_dead_end() == is_unfillable(choice.next, unspent)
  } by {
    order_is_ignored(choice, bout, pool, unspent)
  }

  prove every choice in choices { choice.has_true_flag(unspent, held) } by {
    flag_ignores_order(choice, held, pool, unspent)
  }

  prove every choice in choices { choice.avoids_spent(notebook) } by {
    no_spent_poem_is_used(choice, notebook)
  }

  choices.sorted_by(choice => (choice.is_dead_end(), held.has(choice.poem.id) or choice.needs_held))
}

// The coach is warned unless the bout can still be filled, and end within every limit.
pub fn can_finish(notebook: Notebook) -> Bool {
  spec is_fillable = not is_unfillable(notebook.bout, unspent_poems(notebook))
  claim result == (notebook.bout.is_within_limits() and is_fillable)

  not notebook.bout.is_past_a_limit() and find_lineup(notebook.bout, pool_of(notebook)) is not none
}

// The unspent poems, safest first.
fn pool_of(notebook: Notebook) -> List<Poem> {
  claim every poem: Poem { result.has(poem) == unspent_poems(notebook).has(poem) }
  claim result.all_distinct(poem => poem.id)

  poems = notebook.team.safest_first(notebook.bout.rules.cutoff())
  poems.filter(poem => notebook.spent_in(poem.id) is none)
}

fn weigh(poem: Poem, bout: Bout, pool: [Poem], workable: [Poem], held: [PoemId]) -> Choice {
  proved require pool.all_distinct(other => other.id), workable.all_distinct(other => other.id)
  proved require every other: Poem { workable.has(other) == is_in_a_lineup(bout, pool, other) }
  claim result.poem == poem and result.is_truthful(bout, pool)
  claim result.has_true_flag(pool, held)

  next = bout.after(poem) else panic("only an allowed poem is weighed")
  finish = find_sparing_lineup(next, pool, held)
  needs_held = finish is some(plan) and plan.any(other => held.has(other.id))
  var leaves = List<Poem>(), strands = List<Poem>()
  if finish is not none {
    leaves = workable_poems(next, pool)
    strands = workable.filter(other => next.allows(other) and not leaves.has(other))
  }

  overtime = count_overtime(poem.rehearsals, bout.rules.cutoff())
  bars = pool.filter(other => other.id != poem.id and bout.allows(other) and not next.allows(other))
  Choice { poem, overtime, next, finish, bars, strands, leaves, needs_held }
}

proof fn order_is_ignored(choice: Choice, bout: Bout, pool: [Poem], reordered: [Poem]) {
  require choice.is_truthful(bout, pool), every poem: Poem { pool.has(poem) == reordered.has(poem) }
  claim choice.is_truthful(bout, reordered)
  claim choice.is_dead_end() == is_unfillable(choice.next, reordered)
}

proof fn flag_ignores_order(choice: Choice, held: [PoemId], pool: [Poem], reordered: [Poem]) {
  require choice.has_true_flag(pool, held),
    every poem: Poem { pool.has(poem) == reordered.has(poem) }
  claim choice.has_true_flag(reordered, held)
}

proof fn no_spent_poem_is_used(choice: Choice, notebook: Notebook) {
  require choice.is_truthful(notebook.bout, unspent_poems(notebook)),
    unspent_poems(notebook).has(choice.poem)
  claim choice.avoids_spent(notebook)
}
