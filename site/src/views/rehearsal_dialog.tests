import test_tabs { BrowserTab, css, open_tab, wait }
import ./helpers {
  add_poem, add_runs, delete_poem, download_backup, offered, open_rehearsal, open_touch_screen,
  recast, rehearse, restore,
}

with test_tabs

const moth = "The Moth Explains Himself"

// The runs as they're shown, and then how many were over.
fn shown(tab: BrowserTab) -> List<Text> {
  tab.texts(css(".runs span")) + tab.texts(css("dialog .overtime"))
}

// Leaves the rehearsals for the Bout screen.
fn never_over(tab: BrowserTab) -> List<Text> {
  tab.click("Done")
  tab.click("Bout")
  tab.click("Never over")
  offered(tab)
}

test "typed runs are counted at once, here and in the bout" {
  tab = open_rehearsal(moth)
  add_runs(tab, "3:10 3:11 3.11")
  expect tab.texts(css(".runs span")) == ["3:10", "3:11", "3:11"] and tab.is_disabled("Add run")
  expect tab.texts(css(".runs .pace-over span")) == ["3:11", "3:11"]
  expect tab.texts(css("dialog .overtime")) == ["Over in 2 of 3 runs"]
  tab.click("Done")
  tab.click("Bout")
  tab.click("Strange")
  expect tab.texts(css(".overtime")) == ["Over in 2 of 3 runs"]
}

test "a run that's removed no longer counts, and a double click removes only one" {
  tab = open_rehearsal("Random Screening")
  tab.double_click("Remove run 2, 3:14")
  expect tab.texts(css(".runs span")) == ["3:05", "3:08", "3:19", "3:23"]
  expect tab.texts(css("dialog .overtime")) == ["Over in 2 of 4 runs"]
}

test "an unclear time records nothing, and isn't dropped without asking" {
  tab = open_rehearsal(moth)
  add_runs(tab, "3:05 305")
  expect tab.is_visible("“305” isn't a time. Write minutes and seconds, such as 3:05.")
  expect tab.count(css(".runs li")) == 0
  tab.click("Done")
  tab.click("Stay")
  expect tab.value("Type a time") == "3:05 305"
  tab.click("Done")
  tab.click("Leave")
  expect tab.count(css("dialog")) == 0
}

test "the grace starts just after the limit, and takes in its own last second" {
  tab = open_rehearsal(moth)
  add_runs(tab, "3:00 3:01 3:10 3:11")
  expect tab.texts(css(".runs .pace-in_grace span")) == ["3:01", "3:10"]
}

test "a double tap removes only one run, and a later tap removes the next" {
  tab = open_touch_screen()
  rehearse(tab, "Random Screening")
  wait(1s)
  second = css(".runs li:nth-child(2) button")
  tab.tap(second)
  tab.tap(second)
  expect tab.texts(css(".runs span")) == ["3:05", "3:08", "3:19", "3:23"]
  wait(1s)
  tab.tap(second)
  expect tab.texts(css(".runs span")) == ["3:05", "3:19", "3:23"]
}

test "the rehearsals stay closed when another tab deletes their poem and then undoes that" {
  (tab, other) = (open_rehearsal("Fire Drill"), open_tab("/"))
  delete_poem(other, "Fire Drill")
  expect tab.count(css("dialog")) == 0
  other.click("Undo")
  expect tab.count(css("dialog")) == 0
  expect tab.has_text(css("tr", showing: "Fire Drill"), "Over in 0 of 6 runs")
  rehearse(tab, "Fire Drill")
  expect tab.count(css(".runs li")) == 6
}

test "a time with tenths is a run like any other" {
  tab = open_rehearsal(moth)
  add_runs(tab, "2:58.4")
  expect shown(tab) == ["2:58", "Over in 0 of 1 run"] and never_over(tab).has(moth)
}

test "a phone's times are shown to the nearest second, here and on the card" {
  tab = open_rehearsal(moth)
  add_runs(tab, "2:58.5 03:14.62 3:21.07")
  expect shown(tab) == ["2:59", "3:15", "3:21", "Over in 2 of 3 runs"]
  tab.click("Done")
  tab.click("Bout")
  if each("at once", "after a reload") == "after a reload" { tab.reload() }
  tab.click("Strange")
  expect tab.texts(css(".choice .timings p > *")) == ["Over in 2 of 3 runs", "2:59 to 3:21"]
  expect tab.attribute(css(".choice .timings svg"), "aria-label") == "Runs: 2:59, 3:15, 3:21"
}

test "times from a number pad can have fractions or not" {
  tab = open_rehearsal(moth)
  add_runs(tab, "2.47.3 2:59.96 3,05 3.05")
  expect shown(tab) == ["2:47", "3:00", "3:05", "3:05", "Over in 0 of 4 runs"]
}

test "a time with a bad fraction, or out of range, is named, and its entry adds nothing" {
  tab = open_rehearsal(moth)
  for word in ["3:04.", "3:04.123", "3:4.5", "3:04,6", "3.5", "0:00.7", "59:59.2", "3:04.x"] {
    for entry in [word, "2:58.4 {word}"] {
      add_runs(tab, entry)
      expect tab.is_visible("“{word}” isn't a time. Write minutes and seconds, such as 3:05.")
      expect shown(tab) == ["Never timed"]
    }
  }
}

test "a run with a fraction can be undone, or removed" {
  tab = open_rehearsal("Hot Comb Gospel")
  runs: List<Text> = ["2:54", "2:49", "3:02", "2:57", "2:52"]
  add_runs(tab, "3:12.8")
  expect shown(tab) == runs + ["3:13", "Over in 1 of 6 runs"]
  expect not never_over(tab).has("Hot Comb Gospel")
  tab.click("Undo")
  rehearse(tab, "Hot Comb Gospel")
  expect shown(tab) == runs + ["Over in 0 of 5 runs"]
  add_runs(tab, "3:12.8")
  tab.click("Remove run 6, 3:13")
  expect shown(tab) == runs + ["Over in 0 of 5 runs"]
}

test "a run that's a fraction past the cutoff is over, although it's shown as the cutoff" {
  tab = open_rehearsal(moth)
  add_runs(tab, "3:00.4 3:10.0 3:10.4")
  tab.reload()
  rehearse(tab, moth)
  expect shown(tab) == ["3:00", "3:10", "3:10", "Over in 1 of 3 runs"]
  expect tab.texts(css(".runs .pace-in_grace span")) == ["3:00", "3:10"]
  expect tab.texts(css(".runs .pace-over span")) == ["3:10"]
  expect tab.attribute(css("dialog rect.pace-over"), "y") == "-2"
  expect not never_over(tab).has(moth)
}

test "a time doesn't go to the poem that a restore in another tab puts in this one's place" {
  (tab, other) = (open_tab("/"), open_tab("/"))
  add_poem(tab, "Last Call", ["Rosa"], [], "")
  backup = download_backup(tab)
  tab.click("Undo")
  add_poem(tab, "Night Bus", ["Dev"], [], "")
  rehearse(tab, "Night Bus")
  if each("typed", "stopwatch") == "typed" {
    tab.type("Type a time", "3:24.7")
  } else {
    tab.click("Start")
  }

  restore(other, backup)
  expect tab.count(css("dialog")) == 0
  other.click("Undo")
  expect tab.count(css("dialog")) == 0
  restore(other, backup)
  rehearse(tab, "Last Call")
  expect shown(tab) == ["Never timed"]
    and tab.value("Type a time") == ""
    and tab.is_visible("Start")
}

test "an absence, a run or a recasting in another tab doesn't interrupt a rehearsal" {
  (tab, other) = (open_rehearsal(moth), open_tab("/"))
  tab.type("Type a time", "3:24.7")
  tab.click("Start")
  other.click("Dev is here")
  recast(other, moth, "Rosa")
  rehearse(other, moth)
  add_runs(other, "2:58")
  tab.click("Add run")
  expect shown(tab) == ["2:58", "3:25", "Over in 1 of 2 runs"] and tab.is_visible("Stop")
}
