// Checks that a change is still about what the coach saw. Another tab can change the notebook
// between her look and her tap, and Undo or a restore there can give an id to something else.
//
// So a change that's about something on screen is always written in the same way:
// - Its first parameter is `seen`, which is what the button or the form was drawn for. For a set
//   list that's the whole notebook, since a round has only ids.
// - It begins with one of the checks here. If it overwrites or deletes what she saw, as a form
//   does, it compares all of that with `seen` instead.
// - state.stet compares nothing. It passes `seen` on, and takes it before it asks any question.
import ./bout { Performance }
import ./notebook { Notebook }
import ./poem { Poem, PoemId }
import ./refusal { Refusal }
import ./team { Poet, Team }

// A poem is known by its id and its title. This returns it as it is now.
pub fn check_poem(now: Team, seen: Poem) -> ignorable Poem {
  now.recognize(seen) else fail Refusal.poem_unrecognized
}

// A poet is known by their id and their name.
pub fn check_poet(now: Team, seen: Poet) {
  if not now.poets.has(seen) { fail Refusal.poet_unrecognized }
}

// A round is known by its poem. An old set list may have one that has been deleted, and then
// there's no title to go by.
pub fn check_round(now: Notebook, seen: Notebook, id: PoemId) {
  if seen.team.poem(id) is some(poem) { check_poem(now.team, poem) }
}

// A set list is known by its rounds, and the titles and names in them.
pub fn check_set_list(now: Notebook, seen: Notebook) {
  if now.bout.performed != seen.bout.performed { fail Refusal.out_of_date }
  check_titles_and_names(now.team, seen.team, seen.bout.performed)
}

// An earlier bout is known by its number and its set list.
pub fn check_earlier_bout(now: Notebook, seen: Notebook, number: Int) {
  (bouts, seen_bouts) = (now.earlier_bouts(), seen.earlier_bouts())
  if not (1 <= number <= min(bouts.size, seen_bouts.size)) { fail Refusal.out_of_date }
  rounds = seen_bouts[number - 1].performed
  if bouts[number - 1].performed != rounds { fail Refusal.out_of_date }
  check_titles_and_names(now.team, seen.team, rounds)
}

// A tournament is known by its earlier bouts, their switches and its holds.
pub fn check_tournament(now: Notebook, seen: Notebook) {
  if now.tournament is none or now.tournament != seen.tournament { fail Refusal.out_of_date }
  for earlier in seen.earlier_bouts() {
    check_titles_and_names(now.team, seen.team, earlier.performed)
  }
}

fn check_titles_and_names(now: Team, seen: Team, rounds: [Performance]) {
  if not rounds.all(past => past.has_same_title_and_names(now, seen)) { fail Refusal.out_of_date }
}
