// Poems that an earlier bout has spent.
import test_tabs { css, open_tab }
import ./helpers {
  cost_of, dead_ends, is_in_bout, next_bout, offered, perform, performed, reach_bout_2, set_rule,
  sidelined,
}

with test_tabs

test "bout 1's poems are neither offered nor counted on, unless it may be repeated" {
  tab = open_tab("/")
  reach_bout_2(tab)
  tab.reload()
  expect tab.is_visible("Round 1 of 4") and not tab.is_checked("June is here")
  expect offered(tab).size == 8 and not tab.is_visible("Next bout")
  expect sidelined(tab) == [
    "Group Chat, 3 A.M.: Performed in bout 1",
    "Call and Response: June is away",
    "Hot Comb Gospel: Performed in bout 1",
    "Random Screening: Performed in bout 1",
    "Abuela Reviews the Afterlife: Performed in bout 1",
    "Self-Portrait as Vending Machine: June is away",
  ]
  expect tab.texts(css(".mood-picker small")) == ["8", "2", "2", "4", "2", "1", "3", "1"]
  expect cost_of(tab, "Say My Whole Name")
    == ["Rules out nothing", "Leaves 7 poems for rounds 2 to 4"]
  expect cost_of(tab, "Duet for One Umbrella")[1].ends_with("but nothing joyful")

  tab.click("Bout 1 may be repeated")
  expect offered(tab).size == 12 and tab.is_checked("Bout 1 may be repeated")
  expect cost_of(tab, "Say My Whole Name")
    == ["Rules out 1: Hot Comb Gospel", "Leaves 10 poems for rounds 2 to 4"]
  tab.click("Undo")
  expect offered(tab).size == 8 and not tab.is_checked("Bout 1 may be repeated")
}

test "spent poems can leave a bout unfillable, and the latest bout that bars one is its reason" {
  tab = open_tab("/")
  reach_bout_2(tab)
  perform(tab, "Ode to My Father's Voicemail")
  perform(tab, "Say My Whole Name")
  perform(tab, "What the River Kept")
  perform(tab, "Inventory of My Brother's Room")
  next_bout(tab)
  expect tab.is_visible("There's no way to fill rounds 1 to 4.")
  expect offered(tab).size == 4 and dead_ends(tab) == offered(tab)
  tab.click("June is here")
  expect offered(tab).size == 6 and dead_ends(tab).is_empty()
  tab.click("June is here")
  tab.click("Bout 1 may be repeated")
  expect offered(tab).size == 8 and dead_ends(tab).is_empty()

  perform(tab, "Hot Comb Gospel")
  tab.click("Next bout")
  expect tab.has_text(css("dialog"), "3 rounds are still open.")
  tab.click("Start bout 4")
  expect offered(tab).size == 7 and offered(tab).has("Random Screening")
  expect sidelined(tab).has("Hot Comb Gospel: Performed in bout 3")

  tab.click("Bout 1 may be repeated")
  expect sidelined(tab).has("Hot Comb Gospel: Performed in bout 3")
  tab.click("Bout 3 may be repeated")
  expect sidelined(tab).has("Hot Comb Gospel: Performed in bout 1")
}

test "a bout that's reopened and corrected spends the corrected poems" {
  tab = open_tab("/")
  reach_bout_2(tab)
  perform(tab, "Fire Drill")
  expect not tab.is_visible("Reopen last bout")
  tab.click("Take back Fire Drill")
  if each("off", "on") == "on" { tab.click("Bout 1 may be repeated") }
  tab.click("Reopen last bout")
  expect is_in_bout(tab, 1) and performed(tab).size == 4

  tab.click("Take back Abuela Reviews the Afterlife")
  perform(tab, "What the River Kept")
  next_bout(tab)
  expect offered(tab).size == 8 and offered(tab).has("Abuela Reviews the Afterlife")
  expect not offered(tab).has("What the River Kept")
}

test "turning a switch off leaves a repeat on the set list, and shows that it's spent" {
  tab = open_tab("/")
  reach_bout_2(tab)
  tab.click("Bout 1 may be repeated")
  perform(tab, "Hot Comb Gospel")
  tab.click("Bout 1 may be repeated")
  expect performed(tab) == ["Hot Comb Gospel"] and tab.count(css(".earlier-bout li")) == 4
  expect sidelined(tab).has("Hot Comb Gospel: Performed in bout 1")
  tab.click("Take back Hot Comb Gospel")
  expect not offered(tab).has("Hot Comb Gospel")
}

test "the bout is still the reason after the rules have changed and the poet has left" {
  tab = open_tab("/")
  reach_bout_2(tab)
  set_rule(tab, "Rounds", "2")
  tab.click("Rosa is here")
  expect sidelined(tab).has("Abuela Reviews the Afterlife: Performed in bout 1")
}

test "a poem can't be marked in a tab that hasn't heard that it's spent" {
  tab = open_tab("/")
  reach_bout_2(tab)
  barred = tab.stored(:unsent, "notebook")
  tab.click("Bout 1 may be repeated")
  tab.click("Hot Comb Gospel")
  tab.store(:unsent, "notebook", barred, is_heard: false)
  tab.click("Mark performed")
  expect tab.is_visible("“Hot Comb Gospel” can no longer go on.") and performed(tab).is_empty()
}

test "a switch doesn't free the poems of a bout that has taken its own bout's place" {
  (tab, elsewhere) = (open_tab("/"), open_tab("/", browser: "phone"))
  reach_bout_2(tab)
  elsewhere.click("Start a tournament")
  next_bout(elsewhere)
  tab.store(:unsent, "notebook", elsewhere.stored(:unsent, "notebook"), is_heard: false)
  tab.click("Bout 1 may be repeated")
  expect not tab.is_checked("Bout 1 may be repeated") and offered(tab).size == 11
}
