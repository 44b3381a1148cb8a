import test_tabs { css, open_tab }
import ./helpers { dead_ends, offered, perform }

with test_tabs

test "each poet shows what they have left" {
  tab = open_tab("/")
  expect tab.texts(css(".who small"))[2] == "2 appearances left"
  perform(tab, "What the River Kept")
  perform(tab, "Random Screening")
  expect tab.texts(css(".who small")) == [
    "1 appearance left",
    "Done for this bout",
    "1 left, groups only",
    "1 appearance left",
    "Away",
  ]
  expect tab.count(css(".lit")) == 3
}

test "an absent poet's poems are set aside until they arrive" {
  tab = open_tab("/")
  tab.click("2 poems can't go on")
  expect tab.texts(css(".sidelined li > *"))
    == ["Call and Response", "June is away", "Self-Portrait as Vending Machine", "June is away"]
  tab.click("June is here")
  expect offered(tab).size == 13 and tab.count(css(".sidelined")) == 0

  // June and Rosa could now follow Fire Drill with a solo each.
  expect dead_ends(tab).is_empty()
}

test "a poet's leaving can turn someone else's poem into a dead end" {
  tab = open_tab("/")
  tab.click("Dev is here")
  expect offered(tab).size == 7 and not offered(tab).has("Fire Drill")
  expect dead_ends(tab) == ["Duet for One Umbrella"]
}

test "the page says when the bout can't be finished at all, and when nothing can go on" {
  tab = open_tab("/")
  tab.click("Dev is here")
  expect tab.count(css(".shortfall")) == 0
  tab.click("Rosa is here")
  expect tab.texts(css(".shortfall strong")) == ["There's no way to fill rounds 2 to 4."]
  expect offered(tab).size == 5 and dead_ends(tab) == offered(tab)
  tab.click("Imani is here")
  tab.click("Theo is here")
  expect tab.is_visible("No poem can go on.") and tab.count(css(".shortfall")) == 1
}

test "a poem that's open closes for good when another tab marks its poet away" {
  (tab, other) = (open_tab("/"), open_tab("/"))
  tab.click("Hot Comb Gospel")
  other.click("Imani is here")
  expect tab.count(css("dialog")) == 0
  other.click("Imani is here")
  expect tab.count(css("dialog")) == 0 and offered(tab).has("Hot Comb Gospel")
}
