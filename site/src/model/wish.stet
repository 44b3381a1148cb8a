// What the coach is asking for: a mood, and how much overtime she'll risk.
import ./choices { Choice }
import ./poem { Mood }
import ./timing { Risk }

pub table Caution | label: Str     | meaning: Str {
  any_risk        | "Any risk"     | "Every poem, timed or not"
  mostly_under    | "Mostly under" | "Ran over in fewer than half of its rehearsals"
  never_over      | "Never over"   | "Has been timed, and never ran over"
}

table accepts(caution: Caution, risk: Risk) -> Bool {
  :any_risk     | _          => true
  _             | :spotless  => true
  :mostly_under | :sometimes => true
  _             | _          => false
}

pub data Wish { mood: Mood? = none, caution: Caution = :any_risk }

pub fn Wish.is_met_by(self, choice: Choice) -> Bool {
  if @mood is some(mood) and not choice.poem.moods.has(mood) { return false }
  accepts(@caution, choice.overtime.risk())
}
