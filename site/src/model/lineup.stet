// Looks ahead for a way to fill the rest of a bout.
import ./bout { Bout }
import ./poem { Kind, Poem, PoemId, PoetId, kind_of }

part proofs/lineup

// Says whether `plan` fills every remaining round, within the rules, with poems from `pool`.
pub spec fn is_lineup(bout: Bout, pool: [Poem], plan: [Poem]) -> Bool {
  plan.size == bout.open_rounds() and bout.permits(plan) and every poem in plan { pool.has(poem) }
}

pub spec fn is_unfillable(bout: Bout, pool: [Poem]) -> Bool {
  every plan: List<Poem> { not is_lineup(bout, pool, plan) }
}

pub spec fn is_in_a_lineup(bout: Bout, pool: [Poem], poem: Poem) -> Bool {
  claim if result { pool.has(poem) and bout.permits([poem]) } by {
    prove every plan: List<Poem> {
      if bout.permits(plan) and plan.has(poem) { bout.permits([poem]) }
    } by {
      each_is_allowed(bout, plan, poem)
    }
  }

  any plan: List<Poem> { is_lineup(bout, pool, plan) and plan.has(poem) }
}

pub spec fn has_unique_ids(pool: [Poem]) -> Bool {
  every one in pool {
    every other in pool { one.id != other.id or one == other }
  }
}

// Returns poems for all the remaining rounds, or none if there's no way to fill them. It prefers
// those that come earlier in `pool`.
pub fn find_lineup(bout: Bout, pool: [Poem]) -> List<Poem>? {
  proved require has_unique_ids(pool)
  claim if result is some(plan) { is_lineup(bout, pool, plan) }
  claim if result is none { is_unfillable(bout, pool) }

  if bout.rounds_left() == 0 { return List<Poem>() }
  first = poem_to_try(bout, pool) else return none

  next = bout.after(first) else panic("this poem was just allowed")
  if find_lineup(next, pool) is some(rest) {
    proof lineup_grows(bout, next, pool, first, rest)
    return [first] + rest
  }

  // Poems with the same cast use up the same appearances, so if one leads nowhere, they all do.
  others = pool.filter(poem => poem.cast != first.cast and bout.allows(poem))
  proof cast_is_useless(bout, next, pool, first, others)
  if most_rounds(bout, others, :solo) + most_rounds(bout, others, :group) < bout.rounds_left() {
    proof too_few_poems(bout, others)
    return none
  }

  find_lineup(bout, others)
}

pub spec fn always_uses_held(bout: Bout, pool: [Poem], held: [PoemId]) -> Bool {
  every plan: List<Poem> {
    if is_lineup(bout, pool, plan) {
      any poem in plan { held.has(poem.id) }
    }
  }
}

// Like `find_lineup`, but it uses a held poem only if every lineup does.
pub fn find_sparing_lineup(bout: Bout, pool: [Poem], held: [PoemId]) -> List<Poem>? {
  proved require has_unique_ids(pool)
  claim if result is some(plan) { is_lineup(bout, pool, plan) }
  claim if result is none { is_unfillable(bout, pool) }
  claim if result is some(plan) {
    plan.any(poem => held.has(poem.id)) == always_uses_held(bout, pool, held)
  }

  held_last = pool.sorted_by(poem => held.has(poem.id))
  found = try find_lineup(bout, held_last)
  if not found.any(poem => held.has(poem.id)) { return found }
  find_lineup(bout, pool.filter(poem => not held.has(poem.id))) else found
}

// The poems that are allowed next, and aren't dead ends.
pub fn workable_poems(bout: Bout, pool: [Poem]) -> List<Poem> {
  proved require pool.all_distinct(poem => poem.id)
  claim every poem: Poem { result.has(poem) == is_in_a_lineup(bout, pool, poem) }
  claim result.all_distinct(poem => poem.id)

  pool.filter(poem => is_workable(bout, pool, poem))
}

fn is_workable(bout: Bout, pool: [Poem], poem: Poem) -> Bool {
  proved require has_unique_ids(pool), pool.has(poem)
  claim result == is_in_a_lineup(bout, pool, poem)

  next = bout.after(poem) else return false
  rest = find_lineup(next, pool) else {
    proof dead_end_is_in_no_lineup(bout, next, pool, poem)
    return false
  }

  proof lineup_grows(bout, next, pool, poem, rest)
  true
}

// Solos are settled first. They have few casts, and once they're out of the way, `most_rounds` can
// often dismiss all the group pieces at once.
fn poem_to_try(bout: Bout, pool: [Poem]) -> read Poem? {
  if pool.first_where(poem => poem.cast.size == 1 and bout.allows(poem)) is some(solo) {
    return solo
  }

  pool.first_where(poem => bout.allows(poem))
}

// The most rounds that one kind of poem could fill, if no poet ran out of appearances.
fn most_rounds(bout: Bout, pool: [Poem], kind: Kind) -> Int {
  open = max(0, bout.rules.rounds_for(kind) - bout.rounds_taken_by(kind))
  min(open, pool.count(poem => kind_of(poem.cast) == kind))
}
