// Why the search finds only real lineups, and why its shortcuts never miss one.
part of lineup

// Any poem of a lineup could go first.
proof fn each_is_allowed(bout: Bout, plan: [Poem], poem: Poem) {
  require bout.permits(plan), plan.has(poem)
  claim bout.allows(poem)
}

// Either a later poem has this poet too, and vouches for their count, or only `first` does.
proof fn poet_stays_within_limits(
  bout: Bout,
  next: Bout,
  first: Poem,
  rest: [Poem],
  poem: Poem,
  poet: PoetId,
) {
  require bout.permits([first]), next.follows(bout, first), next.permits(rest)
  require poem == first or rest.has(poem), poem.cast.has(poet)
  claim bout.has_appearances_for([first] + rest, poet)
  claim poem.cast.size > 1 or bout.has_solos_for([first] + rest, poet)

  count_range(rest, other => other.cast.has(poet))
  count_range(rest, other => other.cast.size == 1 and other.cast.has(poet))
}

proof fn lineup_grows(bout: Bout, next: Bout, pool: [Poem], first: Poem, rest: [Poem]) {
  require pool.has(first),
    bout.allows(first),
    next.follows(bout, first),
    is_lineup(next, pool, rest)
  claim is_lineup(bout, pool, [first] + rest)

  plan = [first] + rest
  prove every poem in plan {
    every poet in poem.cast {
      bout.has_appearances_for(plan, poet)
        and (poem.cast.size > 1 or bout.has_solos_for(plan, poet))
    }
  } by {
    poet_stays_within_limits(bout, next, first, rest, poem, poet)
  }
}

// `first` can stand in for a poem with the same cast, and the rest of the lineup still works.
proof fn lineup_shrinks(bout: Bout, next: Bout, pool: [Poem], first: Poem, plan: [Poem], at: Int) {
  require next.follows(bout, first), is_lineup(bout, pool, plan)
  require 0 <= at < plan.size, plan[at].cast == first.cast
  require every i, poem in plan { i == at or poem.id != first.id }
  claim is_lineup(next, pool, plan.without(at))
}

proof fn cast_is_unused(bout: Bout, next: Bout, pool: [Poem], first: Poem, plan: List<Poem>) {
  require has_unique_ids(pool), pool.has(first), next.follows(bout, first)
  require is_unfillable(next, pool), is_lineup(bout, pool, plan)
  claim every poem in plan { poem.cast != first.cast }

  if plan.find_where(poem => poem.id == first.id) is some(at) {
    lineup_shrinks(bout, next, pool, first, plan, at)
  } else if plan.find_where(poem => poem.cast == first.cast) is some(at) {
    lineup_shrinks(bout, next, pool, first, plan, at)
  }
}

proof fn cast_is_useless(bout: Bout, next: Bout, pool: [Poem], first: Poem, others: [Poem]) {
  require has_unique_ids(pool),
    pool.has(first),
    next.follows(bout, first),
    is_unfillable(next, pool)
  require others == pool.filter(poem => poem.cast != first.cast and bout.allows(poem))
  claim if is_unfillable(bout, others) { is_unfillable(bout, pool) }

  prove every plan: List<Poem> {
    if is_lineup(bout, pool, plan) { is_lineup(bout, others, plan) }
  } by {
    cast_is_unused(bout, next, pool, first, plan)
    prove every poem in plan { bout.allows(poem) } by { each_is_allowed(bout, plan, poem) }
  }
}

proof fn dead_end_is_in_no_lineup(bout: Bout, next: Bout, pool: [Poem], poem: Poem) {
  require has_unique_ids(pool), pool.has(poem), next.follows(bout, poem), is_unfillable(next, pool)
  claim not is_in_a_lineup(bout, pool, poem)

  prove every plan: List<Poem> {
    if is_lineup(bout, pool, plan) { not plan.has(poem) }
  } by {
    cast_is_unused(bout, next, pool, poem, plan)
  }
}

// The rule book tells solos from group pieces by their casts, and the search does by `kind_of`.
proof fn kind_fits_its_rounds(bout: Bout, plan: [Poem], kind: Kind) {
  require every poem in plan { bout.has_rounds_for(plan, poem) }

  spec planned = plan.count(poem => kind_of(poem.cast) == kind)
  claim planned == 0 or bout.rounds_taken_by(kind) + planned <= bout.rules.rounds_for(kind)
}

proof fn kind_is_bounded(bout: Bout, pool: [Poem], plan: [Poem], kind: Kind) {
  require is_lineup(bout, pool, plan)
  claim plan.count(poem => kind_of(poem.cast) == kind) <= most_rounds(bout, pool, kind)

  kind_fits_its_rounds(bout, plan, kind)
  pigeonhole(
    plan.filter(poem => kind_of(poem.cast) == kind),
    poem => poem,
    pool.filter(poem => kind_of(poem.cast) == kind),
  )
}

proof fn too_few_poems(bout: Bout, pool: [Poem]) {
  require most_rounds(bout, pool, :solo) + most_rounds(bout, pool, :group) < bout.rounds_left()
  claim is_unfillable(bout, pool)

  prove every plan: List<Poem> {
    if is_lineup(bout, pool, plan) { false }
  } by {
    // A lineup is its solos and its group pieces, and there are only so many solos.
    kind_is_bounded(bout, pool, plan, :solo)

    // The group pieces can't make up the difference.
    kind_is_bounded(bout, pool, plan, :group)
  }
}
