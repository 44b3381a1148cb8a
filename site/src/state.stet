// The coach's notebook, which is saved in the browser. Views read it here, and can change it only
// through the functions here, each of which is one step for Undo. model/seen.stet says how a change
// is kept from acting on something that another tab has put in its place.
import storage
import extra/undo { History }
import widgets/dialog
import widgets/toasts
import ./model/choices { list_choices }
import ./model/notebook { Forgotten, Notebook }
import ./model/poem { Poem, PoemId }
import ./model/refusal { PoemInUse, PoetInUse, Refusal }
import ./model/rules { Rules }
import ./model/sample { sample_notebook }
import ./model/team { Details, Poet }
import ./model/timing { RunTime }
import ./navigation
import ./unread
import ./wording { why_poem_stays, why_poet_stays }

// The notebook as it was before a change, and words for that change which can follow "Undid".
data Step { notebook: Notebook, description: Text }

var history = History<Step>.new(max_steps: 100)

// Undo would erase another tab's work, so that work ends this tab's history. A frozen tab can miss
// it, so the slot is read again before each change and each Undo.
live saved = storage.slot(
  unread.notebook_key,
  sample_notebook(),
  area: :unsent,
  on.outside_change: @history.clear(),
)

pub live notebook = @saved.value
pub live team = @notebook.team
pub live bout = @notebook.bout
pub live is_in_tournament = @notebook.tournament is not none
pub live choices = list_choices(@notebook)
pub live is_sample = @team.poets == sample_notebook().team.poets
pub live can_undo = @history.can_undo()

fn change<E>(description: Str, make_change: pure fn(edit Notebook) fails E) fails E {
  @saved.read_again()
  before = Step { notebook: @saved.value, description }
  unread.prepare_for_save()
  @saved.change(make_change)
  if @saved.value != before.notebook { @history.record(before) }
}

// For a change that's only offered when it can be made, so that only another tab can stop it.
fn change_unless_overtaken<E>(description: Str, make_change: pure fn(edit Notebook) fails E) {
  change(description, make_change) catch _ {
    toasts.show("Another tab has changed this, so nothing was done.", kind: :warning)
  }
}

pub fn undo_last_change() {
  @saved.read_again()
  var step = Step { notebook: @saved.value, description: "" }
  if not @history.undo(edit step) { return }
  unread.prepare_for_save()
  @saved.set(step.notebook)
  toasts.show("Undid {step.description}.")
}

pub fn mark_performed(seen: Poem) {
  // Another tab may have changed the bout since the poem was offered.
  change("marking “{seen.title}”", it => it.perform(seen)) catch _ {
    toasts.show("“{seen.title}” can no longer go on.", kind: :warning)
  }
}

pub fn take_back(id: PoemId) {
  seen = @notebook
  change_unless_overtaken("taking a poem back", it => it.take_back(seen, id))
}

pub action start_new_bout() {
  skip if running

  seen = @notebook
  detail = "This clears the set list. The rules stay, and so does who's away."
  if await dialog.confirm("Start a new bout?", detail: detail, accept: "Clear the set list") {
    change_unless_overtaken("starting a new bout", it => it.start_new_bout(seen))
  }
}

pub fn start_tournament() {
  change_unless_overtaken("starting a tournament", it => it.start_tournament())
}

pub action start_next_bout() {
  skip if running

  seen = @notebook
  number = seen.bout_number() else return
  open_rounds = seen.bout.rounds_left()
  var detail = "This keeps the set list as bout {number}, and starts an empty one. The rules stay, and so does who's away."
  if open_rounds > 0 {
    detail = "{open_rounds.with_noun("round is", "rounds are")} still open. {detail}"
  }

  next = "bout {number + 1}"
  if await dialog.confirm("Go on to {next}?", detail: detail, accept: "Start {next}") {
    change_unless_overtaken("starting {next}", it => it.start_next_bout(seen))
  }
}

pub fn reopen_last_bout() {
  change_unless_overtaken("reopening the last bout", it => it.reopen_last_bout())
}

pub fn set_repeatable(number: Int, is_on: Bool) {
  seen = @notebook
  description = "{if is_on { "allowing" } else { "barring" }} repeats from bout {number}"
  change_unless_overtaken(description, it => it.set_repeatable(seen, number, is_on))
}

pub fn set_held(seen: Poem, is_held: Bool) {
  description = "{if is_held { "holding" } else { "releasing" }} “{seen.title}”"
  change_unless_overtaken(description, it => it.set_held(seen, is_held))
}

pub action end_tournament() {
  skip if running

  seen = @notebook
  is_sure = await dialog.confirm(
    "End the tournament?",
    detail: "This forgets the earlier bouts and the holds, so no poem will be spent or held. The current bout stays.",
    accept: "End it",
    is_destructive: true,
  )
  if is_sure {
    change_unless_overtaken("ending the tournament", it => it.end_tournament(seen))
  }
}

pub fn set_present(seen: Poet, is_present: Bool) {
  description = "marking {seen.name} as {if is_present { "here" } else { "away" }}"
  change_unless_overtaken(description, it => it.set_present(seen, is_present))
}

pub fn change_rules(seen: Rules, rules: Rules) {
  change("changing the rules", it => it.bout.change_rules(seen, rules))
}

pub fn add_poet(name: Str) {
  change("adding {name.trim()}", it => _ = it.team.add_poet(name))
}

pub fn rename_poet(seen: Poet, name: Str) {
  change("renaming {seen.name}", it => it.team.rename_poet(seen, name))
}

pub fn remove_poet(seen: Poet) {
  change("removing {seen.name}", it => it.remove_poet(seen)) catch refusal {
    message = match refusal {
      PoetInUse(reason) => why_poet_stays(seen.name, reason, @is_in_tournament)
      Refusal(_) => "{seen.name} was changed in another tab, so nobody was removed."
    }

    toasts.show(message, duration: 10s)
  }
}

pub fn add_poem(details: Details, rehearsals: [RunTime]) {
  change("adding “{details.title.trim()}”", it => _ = it.team.add_poem(details, rehearsals))
}

pub fn revise_poem(seen: Poem, details: Details) {
  change("editing “{seen.title}”", it => it.team.revise_poem(seen, details))
}

pub action delete_poem(seen: Poem) {
  skip if running

  // There's no point in asking if it would be refused.
  if @notebook.reason_to_keep_poem(seen.id) is some(reason) {
    toasts.show(why_poem_stays(seen.title, reason))
    return
  }

  question = "Delete “{seen.title}” and its rehearsals?"
  if not await dialog.confirm(question, accept: "Delete it", is_destructive: true) { return }
  change("deleting “{seen.title}”", it => it.delete_poem(seen)) catch refusal {
    message = match refusal {
      PoemInUse(reason) => why_poem_stays(seen.title, reason)
      Refusal(_) => "“{seen.title}” was changed in another tab, so nothing was deleted."
    }

    toasts.show(message)
  }
}

pub fn add_rehearsals(seen: Poem, runs: [RunTime]) {
  change_unless_overtaken("timing “{seen.title}”", it => it.team.add_rehearsals(seen, runs))
}

pub fn remove_rehearsal(seen: Poem, place: Int, run: RunTime) {
  description = "removing a run of “{seen.title}”"
  change_unless_overtaken(description, it => it.team.remove_rehearsal(seen, place, run))
}

pub fn restore(seen: Forgotten, backup: Notebook) {
  change("restoring a backup", it => it.restore(seen, backup))
}

pub action start_empty_team() {
  skip if running

  var detail = "This clears every poet, poem and rehearsal, and resets the bout and its rules."
  if @is_in_tournament { detail.add(" It ends the tournament too.") }
  if await dialog.confirm(
    "Start an empty team?",
    detail: detail,
    accept: "Clear it all",
    is_destructive: true,
  ) {
    change("clearing the team", it => it = Notebook.blank())
    navigation.go_to(:team)
  }
}

pub action discard_unread(seen: Text) {
  skip if running

  is_sure = await dialog.confirm(
    "Discard the text that can't be read?",
    detail: "It may be the only record of a team, so download it first if you might want it. This can't be undone. The team on screen stays as it is.",
    accept: "Discard it",
    is_destructive: true,
  )
  if not is_sure { return }

  // If nothing has been saved over that text, the team on screen is only in this tab's memory.
  @saved.read_again()
  (on_screen, is_unsaved) = (@saved.value, @saved.is_unreadable)
  if not unread.discard(seen) {
    toasts.show("There's now a later text that can't be read, so nothing was discarded.")
  } else if is_unsaved {
    @saved.set(on_screen)
  }
}
