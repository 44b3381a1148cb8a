import json
import random
import test_tabs { BrowserTab, css, open_tab, wait }
import ./model/sample { sample_notebook }
import ./views/helpers { last_download, restore }

with test_tabs

fn open_with(key: Str, saved: Str) -> BrowserTab {
  tab = open_tab("/")
  expect on_offer(tab) is none
  tab.store(:unsent, key, saved)
  tab.reload()
  tab
}

// What the warning's download holds, or none if there's no warning.
fn on_offer(tab: BrowserTab) -> Text? {
  if tab.count(css(".unreadable")) == 0 { return none }
  before = tab.downloads().size
  tab.click("Download the text")
  expect tab.downloads().size == before + 1
  last_download(tab)
}

fn discard_in(tab: BrowserTab) {
  tab.click("Discard the text")
  tab.click("Discard it")
}

test "a team that can't be read is on offer through a change, a reload and a restore" {
  tab = open_with("notebook", "scribbles")
  tab.click("Theo is here")
  tab.reload()
  for screen in ["Poems", "Team", "Bout"] {
    tab.click(screen)
    expect on_offer(tab) == "scribbles"
  }

  restore(tab, json.encode(sample_notebook()).replace("Theo", "Kai"))
  expect on_offer(tab) == "scribbles"
  discard_in(tab)
  tab.reload()
  expect on_offer(tab) is none and tab.is_checked("Kai is here")
}

test "the text downloads exactly, and can be discarded before any change" {
  saved = each("scribbles", "", "\u{feff} \{\"team\":\r\n“é”\u{0}🎤\n")
  tab = open_with("notebook", saved)
  expect on_offer(tab) == saved
  discard_in(tab)
  expect on_offer(tab) is none and tab.is_disabled("Undo")
  tab.reload()
  expect on_offer(tab) is none and tab.is_visible("Start your own")
}

test "the latest of the texts that earlier visits set aside is offered" {
  count = each(1, 2, 10)
  tab = open_with("notebook.unread", "text 1")
  for number in 2..=count {
    tab.store(:unsent, "notebook.unread.{number}", "text {number}")
  }

  tab.reload()
  expect on_offer(tab) == "text {count}"
  discard_in(tab)
  tab.reload()
  expect on_offer(tab) is none
}

test "a question that was left open doesn't discard a later text" {
  tab = open_with("notebook", "scribbles")
  tab.click("Discard the text")
  tab.store(:unsent, "notebook", "doodles", is_heard: each(true, false))
  tab.click("Discard it")
  expect tab.is_visible("There's now a later text that can't be read, so nothing was discarded.")
  expect on_offer(tab) == "doodles"
}

test "discarding keeps a team that was on screen when its saved copy was damaged" {
  tab = open_tab("/")
  tab.click("Theo is here")
  tab.store(:unsent, "notebook", "scribbles")
  discard_in(tab)
  tab.reload()
  expect on_offer(tab) is none and not tab.is_checked("Theo is here")
}

test "Undo takes back the change before a discard, and not the discard" {
  tab = open_with("notebook", "scribbles")
  tab.click("Theo is here")
  discard_in(tab)
  tab.click("Undo")
  expect on_offer(tab) is none and tab.is_checked("Theo is here")
}

test "whatever two tabs do, the latest text is on offer until it's discarded" {
  set_time_limit(120s)
  var rng = random.new(each(0..8)), latest: Text? = none
  tabs = [open_tab("/"), open_tab("/")]
  for step in 0..40 {
    tab = tabs[rng.below(2)]
    tab.click("Team")
    match rng.below(12) {
      0..=2 => {
        // There are few texts, so that one comes back after another has replaced it.
        latest = "scribbles {rng.below(3)}"
        tab.store(:unsent, "notebook", latest)
      }
      3..=5 => {
        tab.type("New poet's name", "{step}")
        tab.press("enter")
      }
      6 => if tab.is_enabled("Undo") { tab.click("Undo") }
      7 => tab.reload()
      8 => restore(tab, json.encode(sample_notebook()).replace("Theo", "Kai"))
      9 => tab.set_storage_full(rng.below(3) == 0)
      else => if latest is not none {
        (on_screen, is_sure) = (tab.texts(css(".poet b")), rng.below(2) == 0)
        tab.click("Discard the text")
        tab.click(if is_sure { "Discard it" } else { "Cancel" })
        if is_sure { latest = none }
        expect tab.texts(css(".poet b")) == on_screen
      }
    }

    wait(1s)
    for either in tabs { expect on_offer(either) == latest }
  }
}
