// A poem in the team's repertoire.
import ./timing { Seconds }

pub type PoetId = distinct Int
pub type PoemId = distinct Int

pub table Mood | label: Str {
  fierce       | "Fierce"
  funny        | "Funny"
  tender       | "Tender"
  grieving     | "Grieving"
  joyful       | "Joyful"
  political    | "Political"
  strange      | "Strange"
}

// The poets who perform a poem.
pub type Cast = List<PoetId>
  where it.size >= 1 and it.all(poet => it.count(other => other == poet) == 1),
    "must name at least one poet, and none twice"

pub type Kind = solo | group

pub fn kind_of(cast: [PoetId]) -> Kind {
  claim (result == :solo) == (cast.size == 1)

  if cast.size == 1 { :solo } else { :group }
}

pub data Poem {
  key id: PoemId,
  title: Text,
  first_line: Text = "",
  cast: Cast,
  moods: List<Mood> = [],
  rehearsals: List<Seconds> = [],
}
