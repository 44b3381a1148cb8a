import random

const ana = Poet { id: PoetId(1), name: "Ana" }
const bo = Poet { id: PoetId(2), name: "Bo" }
const salt = Poem { id: PoemId(3), title: "Salt", cast: [ana.id] }

fn small_team() -> Team {
  var team = Team()
  team.add_poet("Ana")
  team.add_poet("Bo")
  team.add_poem(Details { title: "Salt", cast: [ana] }, [185, 191, 185])
  team
}

test "a name can't be blank or taken, but a poet can respell their own" {
  var team = small_team()
  expect team.add_poet("  ") fails Refusal.no_name
  expect team.add_poet(" ANA ") fails Refusal.name_taken
  expect team.rename_poet(bo, "ana") fails Refusal.name_taken
  expect team == small_team()
  team.rename_poet(bo, " bo ")
  expect team.name_of(bo.id) == "bo"
}

test "a poem needs a title of its own, and performers from the team" {
  var team = small_team()
  expect team.add_poem(Details { title: " ", cast: [ana] }, []) fails Refusal.no_title
  expect team.add_poem(Details { title: "salt ", cast: [bo] }, []) fails Refusal.title_taken
  expect team.add_poem(Details { title: "Tide", cast: [] }, []) fails Refusal.no_cast
  for stranger in [Poet { ..ana, id: PoetId(9) }, Poet { ..ana, name: "Kai" }] {
    expect team.add_poem(
      Details { title: "Tide", cast: [stranger] },
      [],
    ) fails Refusal.poet_unrecognized
  }

  expect team == small_team()
}

test "a title of only invisible characters is accepted" {
  var team = small_team()
  team.add_poem(Details { title: "\u{200b}", cast: [ana] }, [])
  expect team.poems.last()?.title == "\u{200b}"
}

test "a poet can leave only once their poems are recast" {
  var team = small_team()
  expect team.remove_poet(ana.id) fails PoetInUse.in_poems(["Salt"])
  team.revise_poem(salt, Details { title: "Salt", cast: [bo] })
  team.remove_poet(ana.id)
  expect team.poets.map(poet => poet.name) == ["Bo"]
}

test "a deleted poem's id is never used again" {
  var team = small_team()
  team.remove_poem(salt.id)
  expect team.add_rehearsals(salt, [100]) fails Refusal.poem_unrecognized
  expect team.add_poem(Details { title: "Tide", cast: [ana] }, []) != salt.id
}

test "removing a rehearsal leaves the others, even those with the same time" {
  var team = small_team()
  team.remove_rehearsal(salt, 0, 185)
  team.remove_rehearsal(salt, 0, 185)
  team.add_rehearsals(salt, [191])
  expect team.poems[0].rehearsals == [191, 185, 191]
}

test "a stale list doesn't remove a run that's only shown as the same time" {
  var team = small_team()
  team.add_rehearsals(salt, [190.4])
  team.remove_rehearsal(salt, 3, 190)
  expect team.poems[0].rehearsals == [185, 191, 185, 190.4]
}

const apostrophes = "´`ʼʻʽʹʾʿˈˊ\u{02cb}\u{02ee}΄᾽᾿῾ꞌꞋ\u{ff40}❛❜"

// Each row has the ways in which a keyboard, or a paste from a document, may write one thing.
const spellings: List<List<Text>> = [
  [" ", "  ", "\t", "\u{a0}", " \u{200b} ", "'", "’", "´", "„", "--", " — ", "…", " . . . ", "?"],
  ["", "\u{ad}", "\u{200b}"],
  ["é", "É", "e\u{301}"],
  ["e", "E"],
  ["2"],
  ["+"],
  ["🎤"],
]

fn spell(edit rng: random.Rng, rows: [Int]) -> Text {
  "x" + rows.map(row => "{spellings[row][rng.below(spellings[row].size)]}x").join("")
}

fn is_refused(team: Team, change: fn(edit Team) fails Refusal) -> Bool {
  var changed = copy team
  change(edit changed) catch _ { return true }
  false
}

// Tries every edit that takes a title or a name.
fn expect_clash(first: Str, second: Str, is_same: Bool) {
  var team = small_team()
  team.add_poet(first)
  team.add_poem(Details { title: first, cast: [ana] }, [])

  details = Details { title: second, cast: [bo] }
  expect is_refused(team, it => _ = it.add_poem(details, [])) == is_same
  expect is_refused(team, it => it.revise_poem(salt, details)) == is_same
  expect is_refused(team, it => _ = it.add_poet(second)) == is_same
  expect is_refused(team, it => it.rename_poet(team.poets[1], second)) == is_same
}

test "a title or a name is taken exactly when it reads the same as another" (seed: u32) {
  var rng = random.new(seed)
  rows = List.filled_by(3, _ => rng.below(spellings.size))
  other_rows = rows.map(row => if rng.below(4) == 0 { rng.below(spellings.size) } else { row })
  expect_clash(spell(edit rng, rows), spell(edit rng, other_rows), rows == other_rows)
}

test "every punctuation mark in Unicode, and every apostrophe, counts as a space" {
  set_time_limit(120s)
  var marks = Text(apostrophes)
  for range in (unicode.category_ranges("P") else panic("no such category")).chunks(2) {
    for code in range[0]..=range[1] { marks.push_char(Char(code)) }
  }

  expect marks.char_count() > 800
  for mark in marks.chars {
    expect_clash("up down", "{mark}up{mark}down {mark}{mark}", true)
    expect_clash("updown", "up{mark}down", false)
  }
}

test "these pairs read the same" {
  (first, second) = each(
    ("\"Home\"", "„Home“"),
    ("Home", "Home?"),
    ("\"Casa\"", "«Casa»"),
    ("Mama's", "Mama´s"),
    ("A-B", "A\u{2015}B"),
    ("Wait…", "Wait . . ."),
    ("Mary-Jo", "Mary Jo"),
    ("?", "?"),
  )
  expect_clash(first, second, true)
}

test "these pairs don't" {
  (first, second) = each(("Re-sign", "Resign"), ("Papa", "Papá"), ("3 A.M.", "3 AM"), ("?", "!"))
  expect_clash(first, second, false)
}

test "in a title that's all punctuation, the marks count, and their style doesn't" {
  rows: List<List<Text>> = [
    ["'", "’", "‘", "ʼ"],
    ["\"", "“", "”"],
    ["-", "‐", "‑", "–", "—"],
    ["...", "…"],
    ["? !", "?  !", "?\u{200b} !"],
    ["?!"],
    ["--"],
    ["´"],
  ]
  for row in rows {
    for other_row in rows {
      for second in other_row { expect_clash(row[0], second, row == other_row) }
    }
  }
}

test "of two poets whose names read the same, each is found by their own spelling" {
  team =
    json.decode<Team>(json.encode(small_team()).replace("Ana", "Mary-Jo").replace("Bo", "Mary Jo"))
  expect team.poet_named("mary-jo")?.id == ana.id and team.poet_named("mary jo ")?.id == bo.id
  expect team.poet_named("Mary, Jo")?.id == ana.id and team.poet_named("Mary") is none
}
