// Looks ahead for a way to fill the rest of a bout.
import ./bout { Bout }
import ./poem { Kind, Poem, PoetId, kind_of }

part proofs/lineup

// Says whether `plan` fills every remaining round, within the rules, with poems from `pool`.
pub spec fn is_lineup(bout: Bout, pool: [Poem], plan: [Poem]) -> Bool {
  plan.size == bout.open_rounds() and bout.permits(plan) and every poem in plan { pool.has(poem) }
}

pub spec fn is_unfillable(bout: Bout, pool: [Poem]) -> Bool {
  every plan: List<Poem> { not is_lineup(bout, pool, plan) }
}

pub spec fn has_unique_ids(pool: [Poem]) -> Bool {
  every one in pool {
    every other in pool { one.id != other.id or one == other }
  }
}

// Returns poems for all the remaining rounds, or none if there's no way to fill them. It prefers
// those that come earlier in `pool`.
pub fn find_lineup(bout: Bout, pool: [Poem]) -> List<Poem>? {
  proved require has_unique_ids(pool)
  claim if result is some(plan) { is_lineup(bout, pool, plan) }
  claim if result is none { is_unfillable(bout, pool) }

  if bout.rounds_left() == 0 { return List<Poem>() }
  first = poem_to_try(bout, pool) else return none

  next = bout.after(first) else panic("this poem was just allowed")
  if find_lineup(next, pool) is some(rest) {
    proof lineup_grows(bout, next, pool, first, rest)
    return [first] + rest
  }

  // Poems with the same cast use up the same appearances, so if one leads nowhere, they all do.
  others = pool.filter(poem => poem.cast != first.cast and bout.allows(poem))
  proof cast_is_useless(bout, next, pool, first, others)
  if most_rounds(bout, others, :solo) + most_rounds(bout, others, :group) < bout.rounds_left() {
    proof too_few_poems(bout, others)
    return none
  }

  find_lineup(bout, others)
}

// Solos are settled first. They have few casts, and once they're out of the way, `most_rounds` can
// often dismiss all the group pieces at once.
fn poem_to_try(bout: Bout, pool: [Poem]) -> read Poem? {
  if pool.first_where(poem => poem.cast.size == 1 and bout.allows(poem)) is some(solo) {
    return solo
  }

  pool.first_where(poem => bout.allows(poem))
}

// The most rounds that one kind of poem could fill, if no poet ran out of appearances.
fn most_rounds(bout: Bout, pool: [Poem], kind: Kind) -> Int {
  open = max(0, bout.rules.rounds_for(kind) - bout.rounds_spent_on(kind))
  min(open, pool.count(poem => kind_of(poem.cast) == kind))
}
