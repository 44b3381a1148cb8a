// What the coach is asking for: a mood, and how much overtime she'll risk.
import ./choices { Choice }
import ./poem { Mood }
import ./timing { Risk }

pub table Caution | label: Str     | meaning: Str {
  any_risk        | "Any risk"     | "Every poem, timed or not"
  mostly_under    | "Mostly under" | "Ran over in fewer than half of its rehearsals"
  never_over      | "Never over"   | "Has been timed, and never ran over"
}

table accepts(caution: Caution, risk: Risk) -> Bool {
  :any_risk     | _          => true
  _             | :spotless  => true
  :mostly_under | :sometimes => true
  _             | _          => false
}

pub data Wish { mood: Mood? = none, caution: Caution = :any_risk }

pub fn Wish.is_met_by(self, choice: Choice) -> Bool {
  spec is_in_the_mood = if @mood is some(wanted) { choice.poem.moods.has(wanted) } else { true }
  spec is_safe_enough = match @caution {
    :any_risk => true
    :mostly_under => choice.overtime.runs != 0
      and (choice.overtime.over == 0 or 2 * choice.overtime.over < choice.overtime.runs)
    :never_over => choice.overtime.runs != 0 and choice.overtime.over == 0
  }

  claim result == (is_in_the_mood and is_safe_enough)

  if @mood is some(mood) and not choice.poem.moods.has(mood) { return false }
  accepts(@caution, choice.overtime.risk())
}
