import test_tabs { BrowserTab, css, open_tab, wait }
import ../model/sample { sample_notebook }
import ../model/team { Details }
import ./helpers {
  choose_backup, download_backup, edit_poem, held, hold, is_in_bout, offered, perform, performed,
  reach_bout_2, rehearse, restore, retitle, set_rule,
}

with test_tabs

// The sample, exactly as the page saved it before it had tournaments.
const old_sample: [u8] = embed "before_tournaments.json"

fn warned_of(tab: BrowserTab) -> List<Text> { tab.texts(css("dialog .alert li")) }

test "a backup carries the team, the rules and the bout to another browser" {
  laptop = open_tab("/")
  set_rule(laptop, "Rounds", "5")
  perform(laptop, "What the River Kept")
  before = offered(laptop)
  laptop.click("Team")
  laptop.click("Download a backup")

  phone = open_tab("/", browser: "phone")
  choose_backup(phone, laptop.downloads()[0].body)
  expect phone.has_text(css("dialog"), "It has 5 poets and 14 poems")
  phone.click("Restore it")
  phone.click("Bout")
  expect phone.is_visible("Round 3 of 5") and offered(phone) == before
}

test "a file that's damaged, or that breaks a rule, is refused" {
  good = json.encode(sample_notebook())
  bad = each(
    "{good[..200]}",
    "{`{}`}",
    good.replace(`"performed":[`, `"performed":[{"poem":6,"cast":[1]},`),
    good.replace(`"cast":[5]`, `"cast":[99]`),
    good.replace(`"cast":[5]`, `"cast":[]`),
    good.replace(`"id":7`, `"id":6`),
    good.replace(`"rounds":4`, `"rounds":40`),
  )
  tab = open_tab("/")
  choose_backup(tab, bad)
  expect tab.is_visible("That file isn't a backup from this page. Nothing was changed.")
  expect tab.is_disabled("Undo")
}

test "a backup that isn't UTF-8 gets the general notice, and changes nothing" {
  tab = open_tab("/")
  latin_rene: [u8] = [0x52, 0x65, 0x6e, 0xe9]
  choose_backup(tab, json.encode(sample_notebook()).bytes.replace("Rosa", latin_rene))
  expect tab.has_text(css("body"), "Something went wrong.") and tab.count(css("dialog")) == 0
  expect tab.stored(:unsent, "notebook") is none
}

test "a backup is refused if it has what the forms wouldn't allow" {
  (from, to, reason) = each(
    ("Hot Comb Gospel", "Fire Drill", "That backup has two poems with the same title."),
    ("Hot Comb Gospel", " fire DRILL", "That backup has two poems with the same title."),
    ("Theo", "rosa", "That backup has two poets with the same name."),
    (`"poem":6`, `"poem":20`, "That backup's set list has a poem that isn't in its repertoire."),
    ("Hot Comb Gospel", " ", "That backup has a blank title or name."),
    ("Theo", "", "That backup has a blank title or name."),
  )
  tab = open_tab("/")
  choose_backup(tab, json.encode(sample_notebook()).replace(from, to))
  expect tab.is_visible("{reason} Nothing was changed.")
  expect tab.count(css("dialog")) == 0 and tab.is_disabled("Undo")
}

test "a backup is refused if the next poet couldn't start with a clean record" {
  (from, to) = each(
    (`"absent":[5]`, `"absent":[20]`),
    (`"poem":6,"cast":[1,2,4]`, `"poem":6,"cast":[20]`),
    (`"next_id":20`, `"next_id":9223372036854775807`),
  )
  tab = open_tab("/")
  choose_backup(tab, json.encode(sample_notebook()).replace(from, to))
  expect tab.is_visible("That backup's poets are numbered wrongly. Nothing was changed.")
}

test "a backup with several faults is refused for each in turn, as they're mended" {
  faults: List<(Text, Text, Text)> = [
    ("Hot Comb Gospel", "Fire Drill", "That backup has two poems with the same title."),
    ("Theo", "Rosa", "That backup has two poets with the same name."),
    (`"poem":6`, `"poem":20`, "That backup's set list has a poem that isn't in its repertoire."),
    ("Random Screening", " ", "That backup has a blank title or name."),
    (`"absent":[5]`, `"absent":[20]`, "That backup's poets are numbered wrongly."),
  ]
  tab = open_tab("/")
  for mended, (_, _, reason) in faults {
    var backup = json.encode(sample_notebook())
    for (from, to, _) in faults[mended..] { backup = backup.replace(from, to) }
    choose_backup(tab, backup)
    expect tab.is_visible("{reason} Nothing was changed.")
  }
}

test "a backup whose titles differ only in an apostrophe still restores" {
  tab = open_tab("/")
  backup = json.encode(sample_notebook()).replace("Fire Drill", "Ode to My Father’s Voicemail")
  restore(tab, backup)
  expect offered(tab).has("Ode to My Father’s Voicemail")
}

test "a backup whose titles or names differ only in punctuation restores, and opens again" {
  tab = open_tab("/")
  backup = json.encode(sample_notebook())
    .replace("Fire Drill", "Home")
    .replace("Random Screening", "Home?")
    .replace("Rosa", "Mary-Jo")
    .replace("Theo", "Mary Jo")
  restore(tab, backup)
  tab.reload()
  tab.click("Poems")
  expect tab.is_visible("14 poems") and tab.is_visible("Home") and tab.is_visible("Home?")
  expect tab.count(css(".repeat")) == 2 and download_backup(tab) == backup
}

test "a restored pair of titles blocks both poems' forms, until one is retitled" {
  tab = open_tab("/")
  sample = json.encode(sample_notebook())
  restore(tab, sample.replace("Fire Drill", "Home").replace("Random Screening", "Home?"))
  expect tab.texts(css(".repeat"))[0].starts_with("Two poems are titled “Home?”.")
  for title in ["Home", "Home?"] {
    edit_poem(tab, title)
    tab.click("Save poem")
    expect tab.is_visible("There's already a poem with that title.")
    tab.click("Cancel")
  }

  retitle(tab, "Home?", "Home Again")
  expect tab.count(css(".repeat")) == 0
  edit_poem(tab, "Home")
  tab.click("Save poem")
  expect tab.count(css("dialog")) == 0
}

test "a team that was saved with a title twice still opens, and can be mended" {
  tab = open_tab("/")
  saved = json.encode(sample_notebook()).replace("Hot Comb Gospel", "FIRE DRILL")
  tab.store(:unsent, "notebook", saved)
  tab.reload()
  edit_poem(tab, "FIRE DRILL")
  tab.click("Save poem")
  expect tab.is_visible("There's already a poem with that title.")
  tab.type("Title", "False Alarm")
  tab.click("Save poem")
  expect offered(tab).has("False Alarm") and offered(tab).has("Fire Drill")
}

test "a coach is warned before she downloads a backup that would be refused" {
  tab = open_tab("/")
  saved = json.encode(sample_notebook()).replace("Hot Comb Gospel", "FIRE DRILL")
  tab.store(:unsent, "notebook", saved)
  tab.click("Team")
  expect tab.texts(css(".repeat")) == [
    "Two poems are titled “FIRE DRILL”. Until you retitle or delete one, it may be offered twice, and a backup may not restore.",
  ]
}

test "every repeated title or name is pointed out, and with no warning a backup restores" {
  (from, to, is_repeat) = each(
    ("Self-Portrait as Vending Machine", "Group Chat, 3 A.M.", true),
    ("Fire Drill", "Ode to My Father’s Voicemail", true),
    ("Imani", "JUNE", true),
    ("Theo", "Ro\u{ad}sa", true),
    ("Hot Comb Gospel", "Fire Drill II", false),
    ("Hot Comb Gospel", "June", false),
  )
  tab = open_tab("/")
  tab.store(:unsent, "notebook", json.encode(sample_notebook()).replace(from, to))
  for screen in ["Bout", "Team"] {
    tab.click(screen)
    expect (tab.count(css(".repeat")) > 0) == is_repeat
  }

  if is_repeat { return }
  tab.click("Download a backup")
  choose_backup(tab, tab.downloads()[0].body)
  expect tab.is_visible("Restore it")
}

test "emptying the team is asked about first, and can be undone" {
  tab = open_tab("/")
  tab.click("Team")
  tab.click("Start an empty team")
  tab.click("Cancel")
  expect tab.is_visible("5 poets")
  tab.click("Start an empty team")
  tab.click("Clear it all")
  expect tab.is_visible("0 poets")
  tab.click("Undo")
  expect tab.is_visible("5 poets")
}

test "a restore names the poems that it would offer again, and the poets it would bring back" {
  tab = open_tab("/")
  backup = download_backup(tab)
  perform(tab, "Random Screening")
  tab.click("Theo is here")
  tonight = tab.stored(:unsent, "notebook")
  choose_backup(tab, backup)
  expect warned_of(tab) == ["Random Screening", "Theo"]
  if each("button", "key") == "button" { tab.click("Cancel") } else { tab.press("escape") }
  expect tab.count(css("dialog")) == 0 and tab.stored(:unsent, "notebook") == tonight

  restore(tab, backup)
  tab.click("Bout")
  expect tab.is_visible("Round 2 of 4") and offered(tab).size == 11
  tab.click("Undo")
  expect tab.is_visible("Round 3 of 4") and not tab.is_checked("Theo is here")
}

test "a restore that forgets nothing has no warning" {
  tab = open_tab("/")
  perform(tab, "Random Screening")
  later = download_backup(tab)
  tab.click("Bout")
  tab.click("Take back Random Screening")

  // Its poets and its poem have the ids of June, and of the poem on the set list.
  var strangers = Notebook.blank()
  for name in ["Ana", "Bo", "Cy", "Di", "Ed"] { strangers.team.add_poet(name) }
  strangers.team.add_poem(Details { title: "Salt", cast: [strangers.team.poets[0]] }, [])

  choose_backup(tab, each(later, json.encode(strangers)))
  expect tab.count(css("dialog .alert")) == 0
  tab.click("Restore it")
  expect tab.count(css("dialog")) == 0
}

test "a restore knows a poem whose title has been respelled" {
  tab = open_tab("/")
  backup = download_backup(tab)
  retitle(tab, "Ode to My Father's Voicemail", "ode to my father’s voicemail")
  perform(tab, "ode to my father’s voicemail")
  choose_backup(tab, backup)
  expect warned_of(tab) == ["ode to my father’s voicemail"]
}

test "an open question names a poem that another tab marks" {
  (tab, other) = (open_tab("/"), open_tab("/"))
  choose_backup(tab, download_backup(tab))
  expect warned_of(tab).is_empty()
  perform(other, "Hot Comb Gospel")
  expect warned_of(tab) == ["Hot Comb Gospel"] and performed(other).size == 2
  tab.click("Restore it")
  expect performed(other) == ["Group Chat, 3 A.M."]
}

test "nothing is restored on a warning that a change in another tab has overtaken" {
  set_time_limit(120s)
  tab = open_tab("/")
  choose_backup(tab, download_backup(tab))

  var tonight = sample_notebook()
  name = each("Hot Comb Gospel", "Theo")
  if name == "Theo" {
    tonight.set_present(tonight.team.poets[3], false)
  } else {
    tonight.perform(tonight.team.poems[6])
  }

  tab.store(:unsent, "notebook", json.encode(tonight), is_heard: false)
  expect warned_of(tab).is_empty()
  if each("once", "twice") == "once" {
    tab.click("Restore it")
  } else {
    // In a short window, the button doesn't move when the warning appears.
    tab.resize(700, 200)
    tab.double_click("Restore it")
  }

  expect tab.has_text(css("dialog .problem"), "nothing was restored")
  expect warned_of(tab) == [name] and tab.stored(:unsent, "notebook") == json.encode(tonight)

  wait(1s)
  tab.click("Restore it")
  expect tab.stored(:unsent, "notebook") == json.encode(sample_notebook())
}

test "a title or a name that a backup has twice is named if either would come back" {
  (from, to, name) = each(
    ("Fire Drill", "Group  Chat, 3 A.M.", "Group Chat, 3 A.M."),
    ("Theo", "Ju\u{ad}ne", "June"),
  )
  tab = open_tab("/")
  choose_backup(tab, json.encode(sample_notebook()).replace(from, to))
  expect warned_of(tab) == [name]
}

test "a backup's unknown fields are ignored" {
  tab = open_tab("/")
  known = json.encode(sample_notebook()).replace("Theo", "Kai")
  restore(tab, known.replace(`"title":`, `"venue":"Oakland","title":`))
  expect download_backup(tab) == known
}

test "a notebook from before tournaments opens with nothing lost, and no tournament" {
  tab = open_tab("/")
  saved = old_sample.utf8_lossy().replace("Theo", "Kai")
  tab.store(:unsent, "notebook", saved)
  tab.reload()
  expect tab.is_visible("Start a tournament") and download_backup(tab) == saved
}

test "a restore names the spent poems that it would bring back, and a backup has its tournament" {
  tab = open_tab("/")
  reach_bout_2(tab)
  hold(tab, ["Fire Drill"])
  backup = download_backup(tab)
  choose_backup(tab, old_sample)
  expect tab.has_text(css("dialog"), "replaces the team, the bout and the tournament")
  expect warned_of(tab) == ["Hot Comb Gospel", "Random Screening", "Abuela Reviews the Afterlife"]
  tab.click("Restore it")
  tab.click("Bout")
  expect tab.is_visible("Start a tournament") and offered(tab).size == 11

  choose_backup(tab, backup)
  expect tab.count(css("dialog .alert")) == 0
  tab.click("Restore it")
  expect is_in_bout(tab, 2) and offered(tab).size == 8 and held(tab) == ["Fire Drill"]
}

test "a poem that may be repeated isn't spent, here or in a backup" {
  tab = open_tab("/")
  reach_bout_2(tab)
  tab.click("Bout 1 may be repeated")
  repeatable = download_backup(tab)
  choose_backup(tab, old_sample)
  expect warned_of(tab).is_empty()
  tab.click("Cancel")

  tab.click("Undo")
  choose_backup(tab, repeatable)
  expect warned_of(tab)
    == ["Group Chat, 3 A.M.", "Hot Comb Gospel", "Random Screening", "Abuela Reviews the Afterlife"]
}

test "a backup is refused if its tournament doesn't fit its team" {
  hot_comb = `{"id":12,"title":"Hot Comb Gospel","first_line":"On Saturdays the kitchen was a church","cast":[1],"moods":["tender","joyful"],"rehearsals":[174,169,182,177,172]},`
  (from, to, reason) = each(
    (hot_comb, "", "That backup's earlier bouts have a poem that isn't in its repertoire."),
    (`"held":[7]`, `"held":[20]`, "That backup holds a poem that isn't in its repertoire."),
    (`"poem":12,"cast":[1]`, `"poem":12,"cast":[20]`, "That backup's poets are numbered wrongly."),
    (`"poem":12`, `"poem":6`, "That file isn't a backup from this page."),
  )
  tab = open_tab("/")
  reach_bout_2(tab)
  hold(tab, ["Fire Drill"])
  choose_backup(tab, download_backup(tab).replace(from, to))
  expect tab.is_visible("{reason} Nothing was changed.") and tab.count(css("dialog")) == 0
}

test "a backup keeps each run's fraction, which is counted but not shown" {
  tab = open_tab("/")
  runs = `[179,190,191],"exact_rehearsals":[178.50,190.00,190.01]`
  backup = old_sample.utf8_lossy().replace("[174,169,182,177,172]", runs)
  restore(tab, backup)
  tab.reload()
  expect download_backup(tab) == backup
  rehearse(tab, "Hot Comb Gospel")
  expect tab.texts(css(".runs span")) == ["2:59", "3:10", "3:10"]
  expect tab.texts(css("dialog .timings p > *")) == ["Over in 1 of 3 runs", "2:59 to 3:10"]
}
