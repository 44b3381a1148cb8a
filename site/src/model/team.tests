const ana = PoetId(1)
const bo = PoetId(2)
const salt = PoemId(3)

fn small_team() -> Team {
  var team = Team()
  team.add_poet("Ana")
  team.add_poet("Bo")
  team.add_poem(Details { title: "Salt", cast: [ana] }, [185, 191, 185])
  team
}

test "a name can't be blank or taken, but a poet can respell their own" {
  var team = small_team()
  expect team.add_poet("  ") fails Refusal.no_name
  expect team.add_poet(" ANA ") fails Refusal.name_taken
  expect team.rename_poet(bo, "ana") fails Refusal.name_taken
  expect team == small_team()
  team.rename_poet(bo, " bo ")
  expect team.name_of(bo) == "bo"
}

test "a poem needs a title of its own, and performers from the team" {
  var team = small_team()
  expect team.add_poem(Details { title: " ", cast: [ana] }, []) fails Refusal.no_title
  expect team.add_poem(Details { title: "salt ", cast: [bo] }, []) fails Refusal.title_taken
  expect team.add_poem(Details { title: "Tide", cast: [] }, []) fails Refusal.no_cast
  expect team.add_poem(Details { title: "Tide", cast: [PoetId(9)] }, []) fails Refusal.poet_gone
  expect team == small_team()
}

test "a poet can leave only once their poems are recast" {
  var team = small_team()
  expect team.remove_poet(ana) fails Refusal.poet_needed
  team.revise_poem(salt, Details { title: "Salt", cast: [bo] })
  team.remove_poet(ana)
  expect team.poets.map(poet => poet.name) == ["Bo"]
}

test "a deleted poem's id is never used again" {
  var team = small_team()
  team.remove_poem(salt)
  expect team.add_rehearsals(salt, [100]) fails Refusal.poem_gone
  expect team.add_poem(Details { title: "Tide", cast: [ana] }, []) != salt
}

test "removing a rehearsal leaves the others, even those with the same time" {
  var team = small_team()
  team.remove_rehearsal(salt, 0, 185)
  team.remove_rehearsal(salt, 0, 185)
  team.add_rehearsals(salt, [191])
  expect team.poems[0].rehearsals == [191, 185, 191]
}
