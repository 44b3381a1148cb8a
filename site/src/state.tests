import json
import test_tabs { BrowserTab, css, open_tab, wait }
import ./views/helpers {
  add_runs, edit_poem, is_in_bout, new_bout, offered, overtaken, perform, performed, pick_performer,
  recast, rehearse, retitle, set_rule,
}

with test_tabs

const stale_form = "This was changed in another tab. Cancel, and open it again."

test "Undo goes back one change at a time, and says what it undid" {
  tab = open_tab("/")
  before = offered(tab)
  expect tab.is_disabled("Undo")
  perform(tab, "Hot Comb Gospel")
  tab.click("Dev is here")
  tab.click("Undo")
  expect tab.is_visible("Undid marking Dev as away.") and performed(tab).size == 2
  tab.click("Undo")
  expect offered(tab) == before and tab.is_disabled("Undo")
}

test "Undo goes back 100 changes" {
  set_time_limit(120s)
  tab = open_tab("/")
  for number in 0..=100 { helpers.add_poet(tab, "Poet {number}") }
  for _ in 0..100 { tab.click("Undo") }
  expect tab.is_disabled("Undo") and tab.texts(css(".poet b"))[5..] == ["Poet 0"]
}

test "a slip on New bout can be declined, or undone" {
  tab = open_tab("/")
  tab.click("New bout")
  tab.click("Cancel")
  expect performed(tab) == ["Group Chat, 3 A.M."]
  new_bout(tab)
  expect performed(tab).is_empty()
  tab.click("Undo")
  expect performed(tab) == ["Group Chat, 3 A.M."]
}

test "New bout doesn't clear a set list that another tab has started since it asked" {
  (tab, other) = (open_tab("/"), open_tab("/"))
  tab.click("New bout")
  new_bout(other)
  perform(other, "Hot Comb Gospel")
  tab.click("Clear the set list")
  expect performed(tab) == ["Hot Comb Gospel"] and not offered(tab).has("Hot Comb Gospel")
  expect tab.is_visible(overtaken)

  new_bout(tab)
  expect performed(tab).is_empty()
}

test "New bout still clears the set list after another tab has marked a poet as away" {
  (tab, other) = (open_tab("/"), open_tab("/"))
  tab.click("New bout")
  other.click("Dev is here")
  tab.click("Clear the set list")
  expect performed(tab).is_empty() and not tab.is_checked("Dev is here")
}

test "New bout still clears the set list after another tab has added a round" {
  (tab, other) = (open_tab("/"), open_tab("/"))
  tab.click("New bout")
  set_rule(other, "Rounds", "5")
  tab.click("Clear the set list")
  expect performed(tab).is_empty() and tab.is_visible("Round 1 of 5")
}

test "Next bout does nothing then, since its question said how many rounds were open" {
  (tab, other) = (open_tab("/"), open_tab("/"))
  tab.click("Start a tournament")
  tab.click("Next bout")
  set_rule(other, "Rounds", "5")
  tab.click("Start bout 2")
  expect tab.is_visible(overtaken) and is_in_bout(tab, 1)
  tab.click("Next bout")
  expect tab.has_text(css("dialog"), "4 rounds are still open.")
}

test "Undo can't erase what another tab has marked" {
  (tab, other) = (open_tab("/"), open_tab("/"))
  perform(tab, "Hot Comb Gospel")
  perform(other, "Random Screening")
  expect tab.is_disabled("Undo") and performed(tab).size == 3
}

test "Undo can't erase another tab's change that this one hasn't heard of" {
  tab = open_tab("/")
  tab.click("Theo is here")
  theirs = json.encode(sample_notebook()).replace("Hot Comb Gospel", "Salt")
  tab.store(:unsent, "notebook", theirs, is_heard: false)
  if each("at once", "after a change") == "after a change" { tab.click("Dev is here") }
  tab.click("Undo")
  expect tab.stored(:unsent, "notebook") == theirs and tab.is_disabled("Undo")
}

test "a poem's form that was left open doesn't drop a performer who was added in another tab" {
  (tab, other) = (open_tab("/"), open_tab("/"))
  edit_poem(tab, "Hot Comb Gospel")
  edit_poem(other, "Hot Comb Gospel")
  pick_performer(other, "June")
  other.click("Save poem")

  tab.click("Funny")
  tab.click("Save poem")
  expect not offered(other).has("Hot Comb Gospel") and tab.is_visible(stale_form)
}

test "a rules form that was left open doesn't put back the old time limit" {
  (tab, other) = (open_tab("/"), open_tab("/"))
  tab.click("Edit rules")
  set_rule(other, "Time limit", "2:00")
  tab.type("Rounds", "5")
  tab.click("Save rules")
  expect other.is_visible("2:00 per poem, with 10 seconds of grace") and tab.is_visible(stale_form)

  tab.click("Cancel")
  set_rule(tab, "Rounds", "5")
  expect other.is_visible("Round 2 of 5")
}

test "a rename form that was left open doesn't put back the old name" {
  (tab, other) = (open_tab("/"), open_tab("/"))
  tab.click("Team")
  tab.click("Rename June")
  other.click("Team")
  other.click("Rename June")
  other.type("Name", "Juniper")
  other.click("Save name")
  tab.click("Save name")
  expect other.is_visible("Juniper") and tab.is_visible(stale_form)
}

test "a question that was left open doesn't delete a different poem" {
  tab = open_tab("/")
  tab.click("Poems")
  tab.click("Delete Fire Drill")

  // Another tab restores a different team, whose poems have the same ids.
  tab.store(:unsent, "notebook", json.encode(sample_notebook()).replace("Fire Drill", "Salt"))
  tab.click("Delete it")
  expect tab.is_visible("Salt") and tab.is_visible("14 poems")
  expect tab.is_visible("“Fire Drill” was changed in another tab, so nothing was deleted.")
}

fn add_run_to_hot_comb(tab: BrowserTab) {
  rehearse(tab, "Hot Comb Gospel")
  add_runs(tab, "3:20")
}

test "a poem's form still saves after another tab has added a run, and keeps that run" {
  (tab, other) = (open_tab("/"), open_tab("/"))
  edit_poem(tab, "Hot Comb Gospel")
  tab.type("Title", "Hot Comb")
  add_run_to_hot_comb(other)
  tab.click("Save poem")
  expect tab.count(css("dialog")) == 0 and tab.is_visible("Hot Comb")
  expect tab.has_text(css("tr", showing: "Hot Comb"), "Over in 1 of 6 runs")
}

test "a question that was left open doesn't delete a poem that another tab has timed or marked" {
  (tab, other) = (open_tab("/"), open_tab("/"))
  tab.click("Poems")
  tab.click("Delete Hot Comb Gospel")
  is_timed = each(true, false)
  if is_timed { add_run_to_hot_comb(other) } else { perform(other, "Hot Comb Gospel") }
  tab.click("Delete it")
  reason = if is_timed {
    "was changed in another tab, so nothing was deleted"
  } else {
    "is on this bout's set list, so it can't be deleted yet"
  }

  expect tab.is_visible("“Hot Comb Gospel” {reason}.") and tab.is_visible("14 poems")
  expect tab.count(css(".toast")) == 1 and tab.is_disabled("Undo")
}

// Undo and a restore can each give an id to something else.
test "no button acts on a poem or a poet that has taken the id of the one on screen" {
  set_time_limit(120s)
  (name, path, button) = each(
    ("Fire Drill", "Poems/Rehearse Fire Drill", "Add run"),
    ("Fire Drill", "Poems/Rehearse Fire Drill/Start/Stop", "Record 0:02"),
    ("Fire Drill", "Poems/Rehearse Fire Drill", "Remove run 1, 3:06"),
    ("Fire Drill", "Poems/Edit Fire Drill/Funny", "Save poem"),
    ("Fire Drill", "Poems/Delete Fire Drill", "Delete it"),
    ("Fire Drill", "Poems", "Hold Fire Drill"),
    ("Hot Comb Gospel", "Bout/Hot Comb Gospel", "Mark performed"),
    ("Hot Comb Gospel", "Bout/Hot Comb Gospel", "Hold for later"),
    ("Group Chat, 3 A.M.", "Bout", "Take back Group Chat, 3 A.M."),
    ("Kai", "Bout", "Kai is here"),
    ("Kai", "Team/Rename Kai", "Save name"),
    ("Kai", "Team", "Remove Kai"),
  )
  tab = open_tab("/")
  tab.click("Start a tournament")
  helpers.add_poet(tab, "Kai")
  for step in path.split('/') {
    tab.click(step)
    wait(2s)
  }

  if button == "Add run" { tab.type("Type a time", "3:24.7") }
  expect tab.is_enabled(button)

  theirs = (tab.stored(:unsent, "notebook") else panic("nothing was saved")).replace(name, "Lee")
  tab.store(:unsent, "notebook", theirs, is_heard: each(true, false))
  if tab.is_visible(button) {
    tab.click(button)
    expect tab.count(css(".toast, .problem")) == 1
  }

  expect tab.stored(:unsent, "notebook") == theirs
}

// A control that acts on a whole set list.
type Control = new_bout | next_bout | end_tournament | repeat_switch

// What another tab does to a set list of "Group Chat, 3 A.M." and "Hot Comb Gospel", or around it.
table Meddling      | keeps_set_list: Bool {
  other_absence     | true
  other_rules       | true
  extra_run         | true
  unplayed_retitled | true
  unplayed_renamed  | true
  extra_round       | false
  one_round_fewer   | false
  rounds_swapped    | false
  other_poem        | false
  other_cast        | false

  // These leave the ids as they were, as a restore of another team may.
  played_retitled   | false
  played_renamed    | false
}

fn Notebook.titled(self, title: Str) -> Poem {
  @team.poems.first_where(poem => poem.title == title) else panic("there's no {title}")
}

fn Notebook.named(self, name: Str) -> Poet {
  @team.poet_named(name) else panic("there's no {name}")
}

fn Notebook.mark(edit self, title: Str) { @perform(@titled(title)) }

fn Notebook.unmark(edit self, title: Str) { @take_back(copy self, @titled(title).id) }

fn Notebook.retitle(edit self, title: Str, new_title: Str) {
  poem = @titled(title)
  @team.revise_poem(poem, Details { ..@team.details_of(poem), title: new_title })
}

fn Notebook.recast(edit self, title: Str, name: Str) {
  poem = @titled(title)
  @team.revise_poem(poem, Details { ..@team.details_of(poem), cast: [@named(name)] })
}

fn Notebook.meddle(edit self, meddling: Meddling) {
  (opener, hot_comb) = ("Group Chat, 3 A.M.", "Hot Comb Gospel")
  match meddling {
    :other_absence => {
      @set_present(@named("June"), true)
      @set_present(@named("Dev"), false)
    }
    :other_rules => @bout.change_rules(copy @bout.rules, Rules { ..@bout.rules, max_solos: 2 })
    :extra_run => @team.add_rehearsals(@titled(hot_comb), [200])
    :unplayed_retitled => @retitle("Fire Drill", "Salt")
    :unplayed_renamed => @team.rename_poet(@named("Rosa"), "Lee")
    :extra_round => @mark("Random Screening")
    :one_round_fewer => @unmark(hot_comb)
    :rounds_swapped => {
      @unmark(opener)
      @mark(opener)
    }
    :other_poem => {
      @unmark(hot_comb)
      @mark("Say My Whole Name")  // This is Imani's solo too.
    }
    :other_cast => {
      @unmark(hot_comb)
      @recast(hot_comb, "Rosa")
      @mark(hot_comb)
      @recast(hot_comb, "Imani")
    }
    :played_retitled => @retitle(hot_comb, "Salt")
    :played_renamed => @team.rename_poet(@named("Theo"), "Lee")
  }
}

// The saved text of a notebook in which `control` is for that set list.
fn saved_for(control: Control, meddling: Meddling?) -> Text {
  var night = sample_notebook()
  night.mark("Hot Comb Gospel")
  if meddling is some(change) { night.meddle(change) }
  if control != :new_bout { night.start_tournament() }
  if control is :end_tournament | :repeat_switch { night.start_next_bout(copy night) }
  json.encode(night)
}

test "a yes changes a set list exactly when it's still the one that was shown" {
  set_time_limit(120s)
  control = Control.all[each(0..Control.all.size)]
  meddling = Meddling.all[each(0..Meddling.all.size)]
  (ours, theirs) = (saved_for(control, none), saved_for(control, meddling))
  expect theirs != ours

  tab = open_tab("/")
  tab.store(:unsent, "notebook", ours)
  (opener, yes) = match control {
    :new_bout => (some("New bout"), "Clear the set list")
    :next_bout => (some("Next bout"), "Start bout 2")
    :end_tournament => (some("End the tournament"), "End it")
    :repeat_switch => (none, "Bout 1 may be repeated")
  }

  if opener is some(button) { tab.click(button) }
  tab.store(:unsent, "notebook", theirs, is_heard: false)
  tab.click(yes)
  expect (tab.stored(:unsent, "notebook") != theirs) == meddling.keeps_set_list
  expect tab.is_visible(overtaken) == not meddling.keeps_set_list
}
