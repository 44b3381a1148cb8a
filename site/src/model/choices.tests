// Compares the choices with a slow model that tries every order of every poem. The model shares no
// code with the bout or the search.
import random
import ./poem { PoetId }
import ./rules { Rules }
import ./team { Details, Team }
import ./timing { Elapsed }

const poet_count = 4

data Model { rules: Rules, absent: List<PoetId>, poems: List<Poem> }

fn Model.is_legal(self, set: [Poem]) -> Bool {
  groups = set.count(poem => poem.cast.size > 1)
  unplayed = @rules.rounds - set.size
  if unplayed < 0 or groups > @rules.max_groups or groups + unplayed < @rules.min_groups {
    return false
  }

  for poem in set {
    if set.count(other => other.title == poem.title) > 1 { return false }
    for poet in poem.cast {
      theirs = set.filter(other => other.cast.has(poet))
      if @absent.has(poet) or theirs.size > @rules.max_appearances { return false }
      if theirs.count(other => other.cast.size == 1) > @rules.max_solos { return false }
    }
  }

  true
}

fn Model.can_finish(self, set: List<Poem>) -> Bool {
  @is_legal(set) and (set.size == @rules.rounds or @poems.any(poem => @can_finish(set + [poem])))
}

fn titles(poems: [Poem]) -> List<Text> { poems.map(poem => poem.title).sorted() }

fn Model.check(self, choice: Choice, played: List<Poem>) {
  set = played + [choice.poem]
  others = @poems.filter(poem => poem != choice.poem and @is_legal(played + [poem]))
  expect choice.is_dead_end() == not @can_finish(set)
  expect titles(choice.bars) == titles(others.filter(poem => not @is_legal(set + [poem])))
  expect titles(choice.leaves) == titles(others.filter(poem => @can_finish(set + [poem])))
  if choice.finish is some(finish) {
    lost = others.filter(poem => @can_finish(played + [poem]) and not @can_finish(set + [poem]))
    expect titles(choice.strands) == titles(lost.filter(poem => @is_legal(set + [poem])))
    expect @is_legal(set + finish) and set.size + finish.size == @rules.rounds

    barred = others.filter(poem => not @is_legal(set + [poem]))
    gone = ([choice.poem] + barred + lost).flat_map(poem => poem.moods)
    left = others.filter(poem => @can_finish(set + [poem])).flat_map(poem => poem.moods)
    expect choice.moods_lost() == Mood.all.filter(mood => gone.has(mood) and not left.has(mood))
  }
}

fn random_team(edit rng: random.Rng) -> Team {
  var team = Team()
  for number in 1..=poet_count { team.add_poet("Poet {number}") }
  for number in 0..rng.below(10) {
    var poets = copy team.poets
    rng.shuffle(edit poets)
    size = if rng.below(2) == 0 { 1 } else { 1 + rng.below(poet_count) }
    moods = Mood.all.filter(_ => rng.below(4) == 0)
    team.add_poem(Details { title: "Poem {number}", cast: poets[..size], moods }, [
      Elapsed(185 + rng.below(10)),
    ])
  }

  team
}

fn random_rules(edit rng: random.Rng) -> Rules {
  Rules {
    rounds: 2 + rng.below(4),
    max_appearances: 1 + rng.below(3),
    max_solos: rng.below(4),
    min_groups: rng.below(3),
    max_groups: rng.below(5),
  }
}

test "every round of a random bout agrees with the slow model" (seed: u32) {
  var rng = random.new(seed)
  team = random_team(edit rng)
  var bout = Bout(random_rules(edit rng)), played = List<Poem>()
  if rng.below(4) == 0 { bout.set_present(team.poets[0].id, false) }
  model = Model { rules: bout.rules, absent: bout.absent, poems: team.poems }
  loop {
    choices = list_choices(Notebook { team, bout })
    expect titles(choices.map(choice => choice.poem))
      == titles(team.poems.filter(poem => model.is_legal(played + [poem])))
    for choice in choices { model.check(choice, played) }
    if choices.is_empty() { break }
    chosen = choices[rng.below(choices.size)]
    played.push(chosen.poem)
    bout = chosen.next
  }
}

test "the safest poems come first, and a dead end comes last however punctual it is" {
  var team = Team()
  (ana, bo) = (team.add_poet("Ana"), team.add_poet("Bo"))
  team.add_poem(Details { title: "dead end", cast: [ana, bo] }, [100, 100, 100])
  team.add_poem(Details { title: "1 of 2", cast: [ana] }, [200, 100])
  team.add_poem(Details { title: "untimed", cast: [ana] }, [])
  team.add_poem(Details { title: "1 of 3", cast: [ana] }, [200, 100, 100])
  team.add_poem(Details { title: "2 of 7", cast: [ana] }, [200, 200, 100, 100, 100, 100, 100])
  team.add_poem(Details { title: "0 of 1", cast: [bo] }, [100])
  team.add_poem(Details { title: "0 of 2", cast: [bo] }, [100, 190])
  choices = list_choices(Notebook { team, bout: Bout(Rules { rounds: 2, max_appearances: 1 }) })
  expect choices.map(choice => choice.poem.title)
    == ["0 of 2", "0 of 1", "2 of 7", "1 of 3", "untimed", "1 of 2", "dead end"]
}
