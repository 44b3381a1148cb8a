// Steps and questions that the page tests share. Each goes to the screen that it needs, and stays
// there. Those under "In an open dialog" need that dialog instead.
import test_tabs { BrowserTab, css, open_blank_tab, open_tab }

pub const overtaken = "Another tab has changed this, so nothing was done."

pub fn open_touch_screen() -> BrowserTab {
  tab = open_blank_tab()
  tab.add_touch_screen()
  tab.visit("/")
  tab
}

pub fn open_rehearsal(title: Str) -> BrowserTab {
  tab = open_tab("/")
  rehearse(tab, title)
  tab
}

// It doesn't click if it's there already, since a dialog may be in the way.
fn go_to(tab: BrowserTab, screen: Str) {
  if tab.attribute(screen, "aria-selected") != "true" { tab.click(screen) }
}

// On the Bout screen

fn bout_texts(tab: BrowserTab, selector: Str) -> List<Text> {
  go_to(tab, "Bout")
  tab.texts(css(selector))
}

pub fn offered(tab: BrowserTab) -> List<Text> { bout_texts(tab, ".choice h3") }

pub fn dead_ends(tab: BrowserTab) -> List<Text> { bout_texts(tab, ".dead-end h3") }

pub fn held(tab: BrowserTab) -> List<Text> { bout_texts(tab, ".choice:has(.held) h3") }

pub fn performed(tab: BrowserTab) -> List<Text> { bout_texts(tab, ".tape cite") }

// Each is a title and its reason, as in "Fire Drill: Dev is away".
pub fn sidelined(tab: BrowserTab) -> List<Text> {
  go_to(tab, "Bout")
  if tab.count(css(".sidelined[open]")) == 0 { tab.click(css(".sidelined summary")) }
  tab.texts(css(".sidelined li > *")).chunks(2).map(pair => pair.join(": "))
}

// What a poem's card says that it rules out, and leaves.
pub fn cost_of(tab: BrowserTab, title: Str) -> List<Text> {
  at = offered(tab).find(title) else panic("{title} isn't offered")
  tab.texts(css(".choice:nth-child({at + 1}) :is(.rules-out, .leaves)"))
}

pub fn is_in_bout(tab: BrowserTab, number: Int) -> Bool {
  go_to(tab, "Bout")
  tab.is_visible("Bout {number} · Set list")
}

pub fn perform(tab: BrowserTab, title: Str) {
  go_to(tab, "Bout")
  tab.click(title)
  tab.click("Mark performed")
}

pub fn set_rule(tab: BrowserTab, field: Str, typed: Str) {
  go_to(tab, "Bout")
  tab.click("Edit rules")
  tab.type(field, typed)
  tab.click("Save rules")
}

pub fn new_bout(tab: BrowserTab) {
  go_to(tab, "Bout")
  tab.click("New bout")
  tab.click("Clear the set list")
}

pub fn next_bout(tab: BrowserTab) {
  go_to(tab, "Bout")
  tab.click("Next bout")
  tab.click(css("dialog .primary"))
}

// Bout 1 has the sample's "Group Chat, 3 A.M." and these three.
pub fn reach_bout_2(tab: BrowserTab) {
  go_to(tab, "Bout")
  tab.click("Start a tournament")
  for title in ["Random Screening", "Hot Comb Gospel", "Abuela Reviews the Afterlife"] {
    perform(tab, title)
  }

  next_bout(tab)
}

pub fn end_tournament(tab: BrowserTab) {
  go_to(tab, "Bout")
  tab.click("End the tournament")
  tab.click("End it")
}

// On the Poems screen

pub fn add_poem(tab: BrowserTab, title: Str, cast: [Str], moods: [Str], times: Str) {
  start_poem(tab, title)
  for name in cast { pick_performer(tab, name) }
  for mood in moods { tab.click(mood) }
  tab.type("Rehearsal times (optional)", times)
  tab.click("Save poem")
}

// Leaves the form open.
pub fn start_poem(tab: BrowserTab, title: Str) {
  go_to(tab, "Poems")
  tab.click("Add a poem")
  tab.type("Title", title)
}

// Leaves the form open.
pub fn edit_poem(tab: BrowserTab, title: Str) {
  go_to(tab, "Poems")
  tab.click("Edit {title}")
}

pub fn retitle(tab: BrowserTab, title: Str, new_title: Str) {
  edit_poem(tab, title)
  tab.type("Title", new_title)
  tab.click("Save poem")
}

// The poem has to be a solo already.
pub fn recast(tab: BrowserTab, title: Str, name: Str) {
  edit_poem(tab, title)
  tab.press_in(css("#performers"), "backspace")
  pick_performer(tab, name)
  tab.click("Save poem")
}

pub fn delete_poem(tab: BrowserTab, title: Str) {
  go_to(tab, "Poems")
  tab.click("Delete {title}")
  tab.click("Delete it")
}

// Leaves the dialog open.
pub fn rehearse(tab: BrowserTab, title: Str) {
  go_to(tab, "Poems")
  tab.click("Rehearse {title}")
}

pub fn hold(tab: BrowserTab, titles: [Str]) {
  go_to(tab, "Poems")
  for title in titles { tab.click("Hold {title}") }
}

// On the Team screen

pub fn add_poet(tab: BrowserTab, name: Str) {
  go_to(tab, "Team")
  tab.type("New poet's name", name)
  tab.click("Add poet")
}

pub fn remove_poet(tab: BrowserTab, name: Str) {
  go_to(tab, "Team")
  tab.click("Remove {name}")
}

pub fn download_backup(tab: BrowserTab) -> Text {
  go_to(tab, "Team")
  tab.click("Download a backup")
  last_download(tab)
}

// Leaves the question open, if the backup is accepted.
pub fn choose_backup(tab: BrowserTab, contents: [u8]) {
  go_to(tab, "Team")
  tab.add_file("team.json", "application/json", contents)
  tab.type(css("input[type=file]"), "team.json")
}

pub fn restore(tab: BrowserTab, contents: [u8]) {
  choose_backup(tab, contents)
  tab.click("Restore it")
}

// In an open dialog

pub fn pick_performer(tab: BrowserTab, name: Str) {
  tab.type(css("#performers"), name)
  tab.click(css("[role=option]", text: name))
}

pub fn add_runs(tab: BrowserTab, times: Str) {
  tab.type("Type a time", times)
  tab.click("Add run")
}

// On any screen

pub fn last_download(tab: BrowserTab) -> Text {
  (tab.downloads().last() else panic("nothing was downloaded")).text()
}
