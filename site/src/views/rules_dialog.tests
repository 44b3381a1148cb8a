import test_tabs { css, open_tab }
import ./helpers { dead_ends, offered, perform, set_rule }

with test_tabs

const usual: List<Text> = [
  "3:00 per poem, with 10 seconds of grace",
  "Up to 2 appearances per poet",
  "Up to 1 solo per poet",
  "Up to 2 group pieces",
]

test "overtime is counted again when the limit or the grace changes" {
  tab = open_tab("/")
  tab.click("Grieving")
  set_rule(tab, "Seconds of grace", "0")
  expect tab.texts(css(".choice .overtime"))
    == ["Over in 3 of 6 runs", "Over in 6 of 6 runs", "Over in 3 of 3 runs"]
  set_rule(tab, "Time limit", "3.21")
  expect tab.texts(css(".choice .overtime"))
    == ["Over in 0 of 6 runs", "Over in 0 of 3 runs", "Over in 1 of 6 runs"]
  expect tab.texts(css(".legend span")) == ["within 3:21", "over 3:21"]
}

test "the summary and the legend follow the rules" {
  tab = open_tab("/")
  expect tab.texts(css(".rules li")) == usual
  expect tab.texts(css(".legend span")) == ["within 3:00", "in the grace", "over 3:10"]
  set_rule(tab, "Appearances per poet", "3")
  set_rule(tab, "Solos per poet", "0")
  set_rule(tab, "Fewest group pieces", "1")
  set_rule(tab, "Most group pieces", "4")
  expect tab.texts(css(".rules li"))[1..]
    == ["Up to 3 appearances per poet", "No solos", "1 to 4 group pieces"]
}

test "another appearance, or one round fewer, gets out of the dead end" {
  tab = open_tab("/")
  set_rule(tab, each("Appearances per poet", "Rounds"), "3")
  expect dead_ends(tab).is_empty() and offered(tab).size == 11
}

test "a group piece that's owed takes the last round" {
  tab = open_tab("/")
  set_rule(tab, "Fewest group pieces", "2")
  perform(tab, "Hot Comb Gospel")
  expect dead_ends(tab) == ["Ode to My Father's Voicemail", "Random Screening"]
  perform(tab, "What the River Kept")
  expect offered(tab) == ["Two Truths and a Landlord"]
}

test "rules that make no sense are refused, and Cancel forgets them" {
  (field, typed, problem) = each(
    ("Time limit", "3", "Write the time limit as minutes and seconds, such as 3:00."),
    ("Time limit", "2:30.5", "Write the time limit as minutes and seconds, such as 3:00."),
    ("Seconds of grace", "5.5", "The grace has to be from 0 to 60 seconds."),
    ("Seconds of grace", "", "The grace has to be from 0 to 60 seconds."),
    ("Seconds of grace", "61", "The grace has to be from 0 to 60 seconds."),
    ("Fewest group pieces", "3", "Those rules ask for more group pieces than they allow."),
  )
  tab = open_tab("/")
  set_rule(tab, field, typed)
  expect tab.is_visible(problem)
  tab.click("Cancel")
  expect tab.texts(css(".rules li")) == usual
  tab.click("Edit rules")
  expect tab.value(field) != typed
}

test "a bout can't be made too short for the group pieces that it owes" {
  tab = open_tab("/")
  set_rule(tab, "Fewest group pieces", "2")
  expect tab.is_visible("Exactly 2 group pieces")
  set_rule(tab, "Rounds", "1")
  expect tab.is_visible("Those rules ask for more group pieces than they allow.")
}

test "the coach is warned if more group pieces are owed than there are rounds left" {
  tab = open_tab("/")
  perform(tab, "Hot Comb Gospel")
  perform(tab, "What the River Kept")
  set_rule(tab, "Most group pieces", "3")
  set_rule(tab, "Fewest group pieces", "2")
  expect tab.count(css(".shortfall")) == 0
  set_rule(tab, "Fewest group pieces", "3")
  expect tab.texts(css(".shortfall strong")) == ["This bout can't end within its rules."]
  expect offered(tab) == ["Two Truths and a Landlord"]
}

test "a poem that went on against a rule is recorded by loosening the rule and putting it back" {
  tab = open_tab("/")
  perform(tab, "What the River Kept")
  expect not offered(tab).has("Abuela Reviews the Afterlife")
  set_rule(tab, "Solos per poet", "2")
  perform(tab, "Abuela Reviews the Afterlife")
  set_rule(tab, "Solos per poet", "1")
  expect tab.is_visible("Round 4 of 4") and tab.is_visible("This bout can't end within its rules.")
}
