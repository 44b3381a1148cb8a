import json
import test_tabs { BrowserTab, css, open_tab, wait }
import ../model/sample { sample_notebook }
import ./helpers {
  dead_ends, new_bout, offered, open_touch_screen, perform, performed, reach_bout_2,
}

with test_tabs

test "a bout is played to its end, and then a new one begins" {
  tab = open_tab("/")
  perform(tab, "Duet for One Umbrella")
  expect tab.is_visible("Round 3 of 4")
  expect tab.texts(css(".set-list .open > *")) == ["3", "Up next", "4", "Open"]
  perform(tab, "Random Screening")
  expect offered(tab) == ["Abuela Reviews the Afterlife", "What the River Kept"]
  expect tab.texts(css(".choice footer")) == ["Closes the bout.", "Closes the bout."]
  perform(tab, "What the River Kept")
  expect tab.is_visible("That's the bout.") and offered(tab).is_empty()
  expect tab.texts(css(".tape b")) == ["1", "2", "3", "4"]
  expect tab.texts(css(".tape small")) == ["Imani, Dev and Theo", "Imani and Theo", "Dev", "Rosa"]

  tab.click("Start a new bout")
  tab.click("Clear the set list")
  expect performed(tab).is_empty() and offered(tab).size == 12 and dead_ends(tab).is_empty()
}

test "a closer look gives the reasons and a way to finish, and marks nothing" {
  tab = open_tab("/")
  tab.click("Two Truths and a Landlord")
  expect tab.is_visible("Dev and Rosa, in round 2")
  expect tab.texts(css(".ruled-out li > *")) == [
    "Fire Drill", "Dev would have no appearances left",
    "Ode to My Father's Voicemail", "Dev would have no appearances left",
    "Duet for One Umbrella", "No more group pieces would be allowed",
    "Random Screening", "Dev would have no appearances left",
  ]
  expect tab.texts(css("dialog :is(.overtime, .spread)")) == ["Over in 1 of 5 runs", "2:57 to 3:18"]
  expect tab.texts(css(".finish h3")) == ["One way to fill rounds 3 and 4"]
  expect tab.texts(css(".finish span")) == ["Hot Comb Gospel", "Inventory of My Brother's Room"]
  expect tab.texts(css(".finish small")) == ["Imani", "Theo"]
  tab.press("escape")
  expect tab.count(css("dialog")) == 0 and performed(tab) == ["Group Chat, 3 A.M."]
}

test "a poem that would turn into a dead end counts as ruled out" {
  tab = open_tab("/")
  new_bout(tab)
  expect tab.texts(css(".choice:first-child :is(h3, .rules-out)"))
    == ["Fire Drill", "Rules out 1: Group Chat, 3 A.M."]
  tab.click("Fire Drill")
  expect tab.texts(css(".ruled-out small")) == ["With both, a round would go unfilled"]
}

test "a dead end is flagged again before it's marked, and can be taken back" {
  tab = open_tab("/")
  before = offered(tab)
  tab.click("Fire Drill")
  expect tab.texts(css("dialog .flag")) == ["Dead end. Leaves no way to fill rounds 3 and 4."]
  tab.press("enter")
  expect performed(tab).size == 1
  tab.click("Mark performed anyway")
  expect dead_ends(tab) == ["Abuela Reviews the Afterlife", "What the River Kept"]
  tab.click("Take back Fire Drill")
  expect offered(tab) == before and tab.count(css("dialog")) == 0
}

test "the next round doesn't keep the last one's mood" {
  tab = open_tab("/")
  tab.click("Strange")
  perform(tab, "The Moth Explains Himself")
  expect offered(tab).size == 7
}

test "a bout outlasts a reload" {
  tab = open_tab("/")
  perform(tab, "Hot Comb Gospel")
  tab.reload()
  expect performed(tab) == ["Group Chat, 3 A.M.", "Hot Comb Gospel"]
}

test "two tabs that have the same poem open can't both mark it" {
  (tab, other) = (open_tab("/"), open_tab("/"))
  other.click("What the River Kept")
  expect other.is_visible("Mark performed")
  perform(tab, "What the River Kept")
  expect not other.is_visible("Mark performed")
  expect performed(other) == ["Group Chat, 3 A.M.", "What the River Kept"]
}

test "a reason is given as a forecast before the choice, and as a fact after it" {
  tab = open_tab("/")
  tab.click("What the River Kept")
  expect tab.texts(css(".ruled-out small")) == ["Rosa would have no solos left"]
  tab.click("Mark performed")
  tab.click("3 poems can't go on")
  expect tab.texts(css(".sidelined small"))
    == ["June is away", "Rosa has no solos left", "June is away"]
}

test "a double tap takes back only one poem" {
  tab = open_tab("/")
  perform(tab, "Hot Comb Gospel")
  wait(1s)
  tab.double_click("Take back Group Chat, 3 A.M.")
  expect performed(tab) == ["Hot Comb Gospel"] and tab.is_visible("Round 2 of 4")
}

fn open_phone() -> BrowserTab {
  tab = open_touch_screen()
  tab.resize(390, 800)
  tab
}

fn expect_first_card_in_view(tab: BrowserTab, round: Int, flags: Int = 0) {
  wait(1s)
  expect tab.is_visible("Round {round} of 4") and tab.bounding_box(css(".masthead")).y == 0.0
  parts = tab.bounding_boxes(css(".choice:first-child :is(h3, .overtime, .flag)"))
  expect parts.size == 2 + flags and not tab.overflows_horizontally(css("html"))
  for part in parts {
    expect part.y + part.height <= tab.bounding_box(css(".screens")).y
  }
}

test "on a phone, the first card's title and count show without scrolling in every round" {
  set_time_limit(120s)
  tab = open_phone()
  if each("tournament", "one bout") == "tournament" {
    reach_bout_2(tab)
  } else {
    tab.click("Take back Group Chat, 3 A.M.")
  }

  for at, title in ["Ode to My Father's Voicemail", "Say My Whole Name", "What the River Kept"] {
    expect_first_card_in_view(tab, at + 1)
    perform(tab, title)
  }

  expect_first_card_in_view(tab, 4)
}

test "so does a dead end's flag" {
  set_time_limit(120s)
  tab = open_phone()
  tab.click("Fierce")
  tab.click("Never over")
  expect_first_card_in_view(tab, 2, flags: 1)
}

test "so does a held poem's flag, under a long title and three rows of poets" {
  set_time_limit(120s)
  var notebook = sample_notebook()
  notebook.start_new_bout(copy notebook)
  notebook.start_tournament()
  for poem in copy notebook.team.poems { notebook.set_held(poem, true) }
  for poet in copy notebook.team.poets { notebook.team.rename_poet(poet, "{poet.name} Washington") }
  saved =
    json.encode(notebook).replace("Fire Drill", "Fire Drill in a School That Has Only One Door")

  tab = open_phone()
  tab.store(:unsent, "notebook", saved)
  for at, title in [
    "Abuela Reviews the Afterlife",
    "Inventory of My Brother's Room",
    "Hot Comb Gospel",
  ] {
    expect_first_card_in_view(tab, at + 1, flags: 1)
    perform(tab, title)
  }

  expect_first_card_in_view(tab, 4)
}
