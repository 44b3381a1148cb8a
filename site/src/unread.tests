import json
import test_tabs { BrowserTab, css, open_tab }
import ./model/sample { sample_notebook }
import ./views/helpers { choose_backup, last_download }

with test_tabs

fn open_with(key: Str, saved: Str) -> BrowserTab {
  tab = open_tab("/")
  tab.store(:unsent, key, saved)
  tab.reload()
  tab
}

// What the warning's download holds, or none if there's no warning.
fn on_offer(tab: BrowserTab) -> Text? {
  if tab.count(css(".unreadable")) == 0 { return none }
  before = tab.downloads().size
  tab.click("Download the text")
  expect tab.downloads().size == before + 1
  last_download(tab)
}

fn discard_in(tab: BrowserTab) {
  tab.click("Discard the text")
  tab.click("Discard it")
}

test "a team that can't be read is on offer through a change, a reload and a restore" {
  tab = open_with("notebook", "scribbles")
  tab.click("Theo is here")
  tab.reload()
  for screen in ["Poems", "Team", "Bout"] {
    tab.click(screen)
    expect on_offer(tab) == "scribbles"
  }

  choose_backup(tab, json.encode(sample_notebook()).replace("Theo", "Kai"))
  tab.click("Restore it")
  expect on_offer(tab) == "scribbles"
  discard_in(tab)
  tab.reload()
  expect on_offer(tab) is none and tab.is_checked("Kai is here")
}

test "the text downloads exactly, and can be discarded before any change" {
  saved = each("scribbles", "", "\u{feff} \{\"team\":\r\n“é”\u{0}🎤\n")
  tab = open_with("notebook", saved)
  expect on_offer(tab) == saved
  discard_in(tab)
  expect on_offer(tab) is none and tab.is_disabled("Undo")
  tab.reload()
  expect on_offer(tab) is none and tab.is_visible("Start your own")
}

test "the latest of the texts that earlier visits set aside is offered" {
  count = each(1, 2, 10)
  tab = open_with("notebook.unread", "text 1")
  for number in 2..=count {
    tab.store(:unsent, "notebook.unread.{number}", "text {number}")
  }

  tab.reload()
  expect on_offer(tab) == "text {count}"
  discard_in(tab)
  tab.reload()
  expect on_offer(tab) is none
}
