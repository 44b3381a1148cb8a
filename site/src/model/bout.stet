// One bout: what has been performed, who is away, and which poems the rules allow next.
import json { Json }
import ./poem { Cast, Kind, Poem, PoemId, PoetId, kind_of }
import ./refusal { Refusal }
import ./rules { Rules }
import ./team { Team }
import ./tournament { EarlierBout }

// This keeps its own cast, so that recasting a poem later doesn't change who was on stage.
pub data Performance { poem: PoemId, cast: Cast }

// Says whether two teams have exactly the same title and names under this round's ids.
pub fn Performance.has_same_title_and_names(self, now: Team, seen: Team) -> Bool {
  now.poem(@poem)?.title == seen.poem(@poem)?.title
    and @cast.all(poet => now.name_of(poet) == seen.name_of(poet))
}

pub type Bout {
  pub readonly rules: Rules,
  pub readonly performed: List<Performance> = [],
  pub readonly absent: List<PoetId> = [],
}
  // allow(slow-guard): A bout has only a few rounds.
  claim every later in 0..@performed.size {
    every earlier in 0..later { @performed[earlier].poem != @performed[later].poem }
  },
    "must not have a poem twice"

pub Bout is Json

// Why a poem can't go on next.
pub type Obstacle =
  | already_performed
  | bout_over
  | absent(PoetId)
  | out_of_appearances(PoetId)
  | out_of_solos(PoetId)
  | no_round_for(Kind)

pub fn Bout.new(rules: Rules) -> Bout { Bout { rules } }

pub fn Bout.rounds_left(self) -> Int {
  claim result == @open_rounds()

  max(0, @rules.rounds - @performed.size)
}

pub fn Bout.has_performed(self, poem: PoemId) -> Bool { @performed.any(past => past.poem == poem) }

pub fn Bout.appearances(self, poet: PoetId) -> Int { @performed.count(past => past.cast.has(poet)) }

pub fn Bout.appearances_left(self, poet: PoetId) -> Int {
  claim result == max(0, @rules.max_appearances - @appearances_with([], poet))

  max(0, @rules.max_appearances - @appearances(poet))
}

pub fn Bout.solos(self, poet: PoetId) -> Int {
  claim result == @solos_with([], poet)
  claim result == @performed.count(past => past.cast == [poet])

  @performed.count(past => past.cast.size == 1 and past.cast.has(poet))
}

pub fn Bout.rounds_taken_by(self, kind: Kind) -> Int {
  @performed.count(past => kind_of(past.cast) == kind)
}

// The rule book. It says whether all of `plan` could be performed on top of what already has been.
// The rules can be tightened during a bout, so a limit only binds the poems that it's about.
//
// It does its own counting on purpose. If it called the helpers above, a slip in one of them would
// change the claims along with the code.
pub spec fn Bout.permits(self, plan: [Poem]) -> Bool {
  plan.size <= @open_rounds() and plan.all_distinct(poem => poem.id) and every poem in plan {
    (every past in @performed { past.poem != poem.id })
      and @has_rounds_for(plan, poem)
      and every poet in poem.cast {
        not @absent.has(poet)
          and @has_appearances_for(plan, poet)
          and (poem.cast.size > 1 or @has_solos_for(plan, poet))
      }
  }
}

pub spec fn Bout.open_rounds(self) -> Int {
  if @performed.size < @rules.rounds { @rules.rounds - @performed.size } else { 0 }
}

// A solo mustn't take a round that's owed to a group piece, and group pieces have their own limit.
pub spec fn Bout.has_rounds_for(self, plan: [Poem], poem: Poem) -> Bool {
  solos = @performed.count(past => past.cast.size == 1) + plan.count(next => next.cast.size == 1)
  groups = @performed.count(past => past.cast.size > 1) + plan.count(next => next.cast.size > 1)
  if poem.cast.size == 1 {
    solos + @rules.min_groups <= @rules.rounds
  } else {
    groups <= @rules.max_groups
  }
}

pub spec fn Bout.has_appearances_for(self, plan: [Poem], poet: PoetId) -> Bool {
  @appearances_with(plan, poet) <= @rules.max_appearances
}

pub spec fn Bout.has_solos_for(self, plan: [Poem], poet: PoetId) -> Bool {
  @solos_with(plan, poet) <= @rules.max_solos
}

pub spec fn Bout.appearances_with(self, plan: [Poem], poet: PoetId) -> Int {
  @performed.count(past => past.cast.has(poet)) + plan.count(poem => poem.cast.has(poet))
}

pub spec fn Bout.solos_with(self, plan: [Poem], poet: PoetId) -> Int {
  @performed.count(past => past.cast.size == 1 and past.cast.has(poet))
    + plan.count(poem => poem.cast.size == 1 and poem.cast.has(poet))
}

// Says whether the reason that the coach is given is true, by the rule book.
pub spec fn Obstacle.is_true_of(self, bout: Bout, poem: Poem) -> Bool {
  match self {
    :already_performed => any past in bout.performed { past.poem == poem.id }
    :bout_over => bout.open_rounds() == 0
    :absent(poet) => poem.cast.has(poet) and bout.absent.has(poet)
    :out_of_appearances(poet) => poem.cast.has(poet) and not bout.has_appearances_for([poem], poet)
    :out_of_solos(poet) => poem.cast == [poet] and not bout.has_solos_for([poem], poet)
    :no_round_for(kind) =>
      (kind == :solo) == (poem.cast.size == 1) and not bout.has_rounds_for([poem], poem)
  }
}

pub fn Bout.obstacle(self, poem: Poem) -> Obstacle? {
  claim if result is some(reason) { reason.is_true_of(self, poem) }

  if @has_performed(poem.id) { return :already_performed }
  if @rounds_left() == 0 { return :bout_over }
  if poem.cast.first_where(poet => @absent.has(poet)) is some(poet) { return :absent(poet) }
  if poem.cast.first_where(poet => @appearances(poet) >= @rules.max_appearances) is some(poet) {
    return :out_of_appearances(poet)
  }

  if poem.cast is [poet] and @solos(poet) >= @rules.max_solos { return :out_of_solos(poet) }
  kind = kind_of(poem.cast)
  if @rounds_taken_by(kind) >= @rules.rounds_for(kind) { return :no_round_for(kind) }
  none
}

pub fn Bout.allows(self, poem: Poem) -> Bool {
  claim result == @permits([poem])
  claim if result {
    every past in @performed { past.poem != poem.id }
  }

  claim if result {
    every poet in @absent { not poem.cast.has(poet) }
  }

  @obstacle(poem) is none
}

// Returns the bout as it would be once this poem had been performed, or none if that isn't allowed.
pub fn Bout.after(self, poem: Poem) -> Bout? {
  claim (result is not none) == @allows(poem)
  claim if result is some(next) { next.follows(self, poem) }

  // Whatever the rule book says, a team that has kept within the limits isn't led past one.
  claim if result is some(next) and @is_within_limits() { next.is_within_limits() }

  if not @allows(poem) { return none }
  Bout {
    ..copy self,
    performed: copy @performed + [Performance { poem: poem.id, cast: poem.cast }],
  }
}

pub spec fn Bout.follows(self, before: Bout, poem: Poem) -> Bool {
  @rules == before.rules
    and @absent == before.absent
    and @performed == before.performed + [Performance { poem: poem.id, cast: poem.cast }]
}

// What a bout's manager would check, from the set list alone.
pub spec fn Bout.is_within_limits(self) -> Bool {
  groups = @performed.count(past => past.cast.size > 1)
  unplayed = @rules.rounds - @performed.size
  unplayed >= 0
    and groups <= @rules.max_groups
    and groups + unplayed >= @rules.min_groups
    and every poet: PoetId {
      @performed.count(past => past.cast.has(poet)) <= @rules.max_appearances
        and @performed.count(past => past.cast == [poet]) <= @rules.max_solos
    }
}

// A limit can be tightened after the set list has already passed it.
pub fn Bout.is_past_a_limit(self) -> Bool {
  claim result == not @is_within_limits()

  // Only a poet who has been on stage can have had too many solos.
  prove every poet: PoetId {
    @performed.count(past => past.cast == [poet]) <= @appearances(poet)
  }

  @performed.size > @rules.rounds
    or Kind.all.any(kind => @rounds_taken_by(kind) > @rules.rounds_for(kind))
    or @performed.any(past => past.cast.any(poet => @is_overused(poet)))
}

fn Bout.is_overused(self, poet: PoetId) -> Bool {
  claim if result { not @is_within_limits() }

  @appearances(poet) > @rules.max_appearances or @solos(poet) > @rules.max_solos
}

// Unmarks a poem. Any that came after it move up a round.
pub fn Bout.take_back(edit self, poem: PoemId) {
  claim @performed == (old @performed).filter(past => past.poem != poem)
  claim @rules == old @rules and @absent == old @absent

  @performed.retain(past => past.poem != poem)
}

pub fn Bout.set_present(edit self, poet: PoetId, is_present: Bool) {
  claim @rules == old @rules and @performed == old @performed
  claim @absent.has(poet) == not is_present
  claim every other: PoetId {
    other == poet or @absent.has(other) == (old @absent).has(other)
  }

  @absent.retain(other => other != poet)
  if not is_present { @absent.push(poet) }
}

pub fn Bout.change_rules(edit self, seen: Rules, rules: Rules) {
  claim succeeds == (old @rules == seen)
  claim @rules == if old @rules == seen { rules } else { old @rules }
  claim @performed == old @performed and @absent == old @absent

  if @rules != seen { fail Refusal.out_of_date }
  @rules = rules
}

// Whoever is away stays away, since wrongly counting on a poet is the worse mistake.
pub fn Bout.start_over(edit self) {
  claim @performed.is_empty() and @rules == old @rules and @absent == old @absent

  @performed.clear()
}

// Puts an earlier bout's set list back.
pub fn Bout.resume(edit self, earlier: EarlierBout) {
  claim @performed == earlier.performed and @rules == old @rules and @absent == old @absent

  @performed = earlier.performed
}
