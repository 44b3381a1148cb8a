// Checks that a change is still about what the coach saw. Another tab can change the notebook
// between her look and her tap, and Undo or a restore there can give an id to something else.
import ./poem { Poem }
import ./refusal { Refusal }
import ./team { Poet, Team }

// A poem is known by its id and its title. This returns it as it is now.
pub fn check_poem(now: Team, seen: Poem) -> ignorable Poem {
  now.recognize(seen) else fail Refusal.poem_gone
}

// A poet is known by their id and their name.
pub fn check_poet(now: Team, seen: Poet) {
  if not now.poets.has(seen) { fail Refusal.poet_gone }
}
