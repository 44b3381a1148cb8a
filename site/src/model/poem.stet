// A poem in the team's repertoire.
import json { Json }
import ./timing { Elapsed, RunTime, Seconds, rounded_up }

pub type PoetId = distinct Int
pub type PoemId = distinct Int

pub table Mood | label: Str {
  fierce       | "Fierce"
  funny        | "Funny"
  tender       | "Tender"
  grieving     | "Grieving"
  joyful       | "Joyful"
  political    | "Political"
  strange      | "Strange"
}

// The poets who perform a poem.
pub type Cast = List<PoetId>
  where it.size >= 1 and it.all(poet => it.count(other => other == poet) == 1),
    "must name at least one poet, and none twice"

pub type Kind = solo | group

pub fn kind_of(cast: [PoetId]) -> Kind {
  claim (result == :solo) == (cast.size == 1)

  if cast.size == 1 { :solo } else { :group }
}

pub data Poem {
  key id: PoemId,
  title: Text,
  first_line: Text = "",
  cast: Cast,
  moods: List<Mood> = [],
  rehearsals: List<RunTime> = [],
}

// A poem as it's saved. `rehearsals` is rounded up, so a page from before there were fractions can
// still read it, and counts the same runs as over.
pub data SavedPoem {
  id: PoemId,
  title: Text,
  first_line: Text = "",
  cast: Cast,
  moods: List<Mood> = [],
  rehearsals: List<Seconds> = [],
  exact_rehearsals: List<RunTime>? = none,  // The same runs, if any has a fraction.
}

pub SavedPoem is Json

pub Poem is StandIn {
  fn stand_in(self) -> SavedPoem {
    has_fraction = @rehearsals.any(run => run.units % 100 != 0)
    SavedPoem {
      id: @id,
      title: @title,
      first_line: @first_line,
      cast: @cast,
      moods: @moods,
      rehearsals: @rehearsals.map(rounded_up),
      exact_rehearsals: if has_fraction { @rehearsals } else { none },
    }
  }

  fn from_stand_in(take saved: SavedPoem) -> Poem? {
    SavedPoem { id, title, first_line, cast, moods, rehearsals, exact_rehearsals } = take saved
    runs: List<RunTime> = exact_rehearsals else rehearsals.map(seconds => Elapsed(seconds))

    // If only one of the lists has been edited by hand, there's no telling which is right.
    if runs.map(rounded_up) != rehearsals { return none }
    Poem { id, title, first_line, cast, moods, rehearsals: runs }
  }
}

// Saving loses nothing, not even a field that's added to Poem later.
pub proof fn saving_keeps_a_poem(poem: Poem) { claim Poem.from_stand_in(poem.stand_in()) == poem }
