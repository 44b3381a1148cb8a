import test_tabs { BrowserTab, css, open_tab }
import ./helpers {
  cost_of, dead_ends, delete_poem, download_backup, held, hold, next_bout, offered, perform,
  performed, restore,
}

with test_tabs

fn flagged(tab: BrowserTab) -> List<Text> { tab.texts(css(".choice:has(.needs-held) h3")) }

// The titles in a choice's lineup, with "Held" after each that's labelled.
fn lineup_of(tab: BrowserTab, title: Str) -> List<Text> {
  tab.click(title)
  lineup = tab.texts(css(".finish span"))
  tab.click("Keep looking")
  lineup
}

test "a poem is held from its closer look and released from the repertoire, only in a tournament" {
  (tab, other) = (open_tab("/"), open_tab("/"))
  other.click("Poems")
  tab.click("Hot Comb Gospel")
  expect not tab.is_visible("Hold for later") and not other.is_visible("Hold Hot Comb Gospel")
  tab.click("Keep looking")

  tab.click("Start a tournament")
  tab.click("Hot Comb Gospel")
  tab.click("Hold for later")
  expect tab.texts(css("dialog hgroup .held")) == ["Held"]
  expect other.texts(css(".title:has(.held) b")) == ["Hot Comb Gospel"]
  other.click("Release Hot Comb Gospel")
  expect tab.count(css(".held")) == 0 and tab.is_visible("Hold for later")
}

test "a hold is saved, and its release can be undone" {
  tab = open_tab("/")
  tab.click("Start a tournament")
  hold(tab, ["Hot Comb Gospel"])
  tab.reload()
  expect held(tab) == ["Hot Comb Gospel"] and offered(tab).size == 11
  tab.click("Hot Comb Gospel")
  tab.click("Release")
  tab.click("Keep looking")
  expect held(tab).is_empty()
  tab.click("Undo")
  expect tab.is_visible("Undid releasing “Hot Comb Gospel”.") and held(tab) == ["Hot Comb Gospel"]
}

test "a hold lasts through performances and bouts" {
  tab = open_tab("/")
  tab.click("Start a tournament")
  hold(tab, ["Hot Comb Gospel", "Group Chat, 3 A.M."])
  perform(tab, "Hot Comb Gospel")
  expect performed(tab).size == 2
  next_bout(tab)
  tab.click("Reopen last bout")
  next_bout(tab)
  tab.click("Bout 1 may be repeated")
  expect held(tab) == ["Hot Comb Gospel", "Group Chat, 3 A.M."]
}

test "a backup still restores after a held poem has been deleted" {
  tab = open_tab("/")
  tab.click("Start a tournament")
  hold(tab, ["Fire Drill", "Hot Comb Gospel"])
  delete_poem(tab, "Fire Drill")
  restore(tab, download_backup(tab))
  expect held(tab) == ["Hot Comb Gospel"]
}

test "only a choice that forces a held poem on is flagged, and it comes after the others" {
  (duet, abuela, river) =
    ("Duet for One Umbrella", "Abuela Reviews the Afterlife", "What the River Kept")
  tab = open_tab("/")
  tab.click("Start a tournament")
  titles = offered(tab)
  costs = titles.map(title => cost_of(tab, title))
  hold(tab, [river, abuela])
  expect offered(tab) == [
    "Ode to My Father's Voicemail", "Hot Comb Gospel", "Inventory of My Brother's Room",
    "Two Truths and a Landlord", "Say My Whole Name", "The Moth Explains Himself",
    "Random Screening", duet, abuela, river, "Fire Drill",
  ]
  expect flagged(tab) == [duet]
    and held(tab) == [abuela, river]
    and dead_ends(tab) == ["Fire Drill"]
  expect titles.map(title => cost_of(tab, title)) == costs
  expect cost_of(tab, "Random Screening")[1] == "Leaves 7 poems for rounds 3 and 4"
  expect lineup_of(tab, "Random Screening") == ["Hot Comb Gospel", "Inventory of My Brother's Room"]
  expect lineup_of(tab, duet) == ["Ode to My Father's Voicemail", abuela, "Held"]
  tab.click(duet)
  expect tab.texts(css("dialog .flag")) == ["Needs a held poem to fill rounds 3 and 4."]
  tab.click("Keep looking")

  tab.click(river)
  tab.click("Release")
  tab.click("Keep looking")
  expect flagged(tab).is_empty()
  expect lineup_of(tab, duet) == ["Ode to My Father's Voicemail", river]
}

test "with every poem held, neither a dead end nor the last round is flagged" {
  tab = open_tab("/")
  tab.click("Start a tournament")
  titles = offered(tab)
  hold(tab, titles.map(title => title[..]))
  expect offered(tab) == titles and flagged(tab) + ["Fire Drill"] == titles
  perform(tab, "Hot Comb Gospel")
  perform(tab, "Random Screening")
  expect held(tab).size == 4 and flagged(tab).is_empty()
}
