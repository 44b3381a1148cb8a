// Steps and questions that the page tests share.
import test_tabs { BrowserTab, css, open_blank_tab, open_tab }

pub fn offered(tab: BrowserTab) -> List<Text> { tab.texts(css(".choice h3")) }

pub fn dead_ends(tab: BrowserTab) -> List<Text> { tab.texts(css(".dead-end h3")) }

pub fn performed(tab: BrowserTab) -> List<Text> { tab.texts(css(".tape cite")) }

// Each is a title and its reason, as in "Fire Drill: Dev is away".
pub fn sidelined(tab: BrowserTab) -> List<Text> {
  if tab.count(css(".sidelined[open]")) == 0 { tab.click(css(".sidelined summary")) }
  tab.texts(css(".sidelined li > *")).chunks(2).map(pair => pair.join(": "))
}

// What a poem's card says that it rules out, and leaves.
pub fn cost_of(tab: BrowserTab, title: Str) -> List<Text> {
  at = offered(tab).find(title) else panic("{title} isn't offered")
  tab.texts(css(".choice:nth-child({at + 1}) :is(.rules-out, .leaves)"))
}

pub fn perform(tab: BrowserTab, title: Str) {
  tab.click(title)
  tab.click("Mark performed")
}

pub fn next_bout(tab: BrowserTab) {
  tab.click("Next bout")
  tab.click(css("dialog .primary"))
}

// Bout 1 has the sample's "Group Chat, 3 A.M." and these three.
pub fn reach_bout_2(tab: BrowserTab) {
  tab.click("Start a tournament")
  for title in ["Random Screening", "Hot Comb Gospel", "Abuela Reviews the Afterlife"] {
    perform(tab, title)
  }

  next_bout(tab)
}

// Comes back to the Bout screen afterwards.
pub fn hold(tab: BrowserTab, titles: [Str]) {
  tab.click("Poems")
  for title in titles { tab.click("Hold {title}") }
  tab.click("Bout")
}

pub fn held(tab: BrowserTab) -> List<Text> { tab.texts(css(".choice:has(.held) h3")) }

pub fn end_tournament(tab: BrowserTab) {
  tab.click("End the tournament")
  tab.click("End it")
}

pub fn is_in_bout(tab: BrowserTab, number: Int) -> Bool {
  tab.is_visible("Bout {number} · Set list")
}

pub fn set_rule(tab: BrowserTab, field: Str, typed: Str) {
  tab.click("Edit rules")
  tab.type(field, typed)
  tab.click("Save rules")
}

pub fn add_poet(tab: BrowserTab, name: Str) {
  tab.click("Team")
  tab.type("New poet's name", name)
  tab.click("Add poet")
}

pub fn pick_performer(tab: BrowserTab, name: Str) {
  tab.type(css("#performers"), name)
  tab.click(css("[role=option]", text: name))
}

// The poem has to be a solo already.
pub fn recast(tab: BrowserTab, title: Str, name: Str) {
  tab.click("Poems")
  tab.click("Edit {title}")
  tab.press_in(css("#performers"), "backspace")
  pick_performer(tab, name)
  tab.click("Save poem")
}

pub fn add_poem(tab: BrowserTab, title: Str, cast: [Str], moods: [Str], times: Str) {
  tab.click("Add a poem")
  tab.type("Title", title)
  for name in cast { pick_performer(tab, name) }
  for mood in moods { tab.click(mood) }
  tab.type("Rehearsal times (optional)", times)
  tab.click("Save poem")
}

// Comes back to the Bout screen afterwards.
pub fn download_backup(tab: BrowserTab) -> Text {
  tab.click("Team")
  tab.click("Download a backup")
  tab.click("Bout")
  last_download(tab)
}

pub fn last_download(tab: BrowserTab) -> Text {
  (tab.downloads().last() else panic("nothing was downloaded")).text()
}

pub fn choose_backup(tab: BrowserTab, contents: [u8]) {
  tab.click("Team")
  tab.add_file("team.json", "application/json", contents)
  tab.type(css("input[type=file]"), "team.json")
}

pub fn rehearse(title: Str) -> BrowserTab {
  tab = open_tab("/")
  tab.click("Poems")
  tab.click("Rehearse {title}")
  tab
}

pub fn open_touch_screen() -> BrowserTab {
  tab = open_blank_tab()
  tab.add_touch_screen()
  tab.visit("/")
  tab
}
