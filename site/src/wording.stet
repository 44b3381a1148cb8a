// The sentences that the views and state.stet share.
import ./model/bout { Bout, Obstacle }
import ./model/poem { PoemId, PoetId }
import ./model/refusal { PoemInUse, PoetInUse }
import ./model/team { Team }
import ./model/timing { Overtime }

// Joins words as in "Ana, Bo and Cy".
pub fn joined(words: [Text], conjunction: Str = "and") -> Text {
  if words.size < 2 { return words.join("") }
  last = words.size - 1
  "{words[..last].join(", ")} {conjunction} {words[last]}"
}

pub fn cast_names(team: Team, cast: [PoetId]) -> Text { joined(cast.map(id => team.name_of(id))) }

pub fn title_of(team: Team, id: PoemId) -> Text { team.poem(id)?.title else "A deleted poem" }

pub fn overtime_summary(overtime: Overtime) -> Text {
  if overtime.runs == 0 { return "Never timed" }
  "Over in {overtime.over} of {overtime.runs.with_noun("run", "runs")}"
}

// Names the rounds that are still to fill, as in "rounds 3 and 4".
pub fn remaining_rounds(bout: Bout) -> Text {
  (first, last) = (bout.performed.size + 1, bout.rules.rounds)
  match bout.rounds_left() {
    0 => "no rounds"
    1 => "round {last}"
    2 => "rounds {first} and {last}"
    else => "rounds {first} to {last}"
  }
}

// An obstacle is foreseen if it would only arise from a choice that hasn't been made yet.
pub fn explain(obstacle: Obstacle, team: Team, is_foreseen: Bool = false) -> Text {
  (has, are) = if is_foreseen { ("would have", "would be") } else { ("has", "are") }
  match obstacle {
    :already_performed => "Already performed"
    :bout_over => "Every round is filled"
    :absent(poet) => "{team.name_of(poet)} is away"
    :out_of_appearances(poet) => "{team.name_of(poet)} {has} no appearances left"
    :out_of_solos(poet) => "{team.name_of(poet)} {has} no solos left"
    :no_round_for(:group) => "No more group pieces {are} allowed"
    :no_round_for(:solo) => "The remaining rounds {are} owed to group pieces"
  }
}

pub fn why_poem_stays(title: Str, reason: PoemInUse) -> Text {
  match reason {
    :in_earlier_bout(number) =>
      "“{title}” was performed in bout {number}, so it can't be deleted until the tournament ends."
    :on_set_list => "“{title}” is on this bout's set list, so it can't be deleted yet."
  }
}

pub fn why_poet_stays(name: Str, reason: PoetInUse, is_in_tournament: Bool) -> Text {
  match reason {
    :in_earlier_bout(number) =>
      "{name} performed in bout {number}, so can't be removed until the tournament ends."
    :on_set_list => {
      other_way = if is_in_tournament { "" } else { " or start a new bout" }
      "{name} is on this bout's set list, so can't be removed. Take back their rounds{other_way} first."
    }
    :in_poems(titles) => {
      poems = joined(titles.map(title => "“{title}”"))
      "{name} is still in {poems}. Recast or delete each one first."
    }
  }
}

pub fn unreadable_time(word: Str) -> Text {
  "“{word}” isn't a time. Write minutes and seconds, such as 3:05."
}
