import test_tabs { css, open_tab, wait }
import ./helpers { open_touch_screen, rehearse }

with test_tabs

test "typed runs are counted at once, here and in the bout" {
  tab = rehearse("The Moth Explains Himself")
  tab.type("Type a time", "3:10 3:11 3.11")
  tab.click("Add run")
  expect tab.texts(css(".runs span")) == ["3:10", "3:11", "3:11"] and tab.is_disabled("Add run")
  expect tab.texts(css(".runs .pace-over span")) == ["3:11", "3:11"]
  expect tab.texts(css("dialog .overtime")) == ["Over in 2 of 3 runs"]
  tab.click("Done")
  tab.click("Bout")
  tab.click("Strange")
  expect tab.texts(css(".overtime")) == ["Over in 2 of 3 runs"]
}

test "a run that's removed no longer counts, and a double click removes only one" {
  tab = rehearse("Random Screening")
  tab.double_click("Remove run 2, 3:14")
  expect tab.texts(css(".runs span")) == ["3:05", "3:08", "3:19", "3:23"]
  expect tab.texts(css("dialog .overtime")) == ["Over in 2 of 4 runs"]
}

test "an unclear time records nothing, and isn't dropped without asking" {
  tab = rehearse("The Moth Explains Himself")
  tab.type("Type a time", "3:05 305")
  tab.click("Add run")
  expect tab.is_visible("“305” isn't a time. Write minutes and seconds, such as 3:05.")
  expect tab.count(css(".runs li")) == 0
  tab.click("Done")
  tab.click("Stay")
  expect tab.value("Type a time") == "3:05 305"
  tab.click("Done")
  tab.click("Leave")
  expect tab.count(css("dialog")) == 0
}

test "the grace starts just after the limit, and takes in its own last second" {
  tab = rehearse("The Moth Explains Himself")
  tab.type("Type a time", "3:00 3:01 3:10 3:11")
  tab.click("Add run")
  expect tab.texts(css(".runs .pace-in_grace span")) == ["3:01", "3:10"]
}

test "a double tap removes only one run, and a later tap removes the next" {
  tab = open_touch_screen()
  tab.click("Poems")
  tab.click("Rehearse Random Screening")
  wait(1s)
  second = css(".runs li:nth-child(2) button")
  tab.tap(second)
  tab.tap(second)
  expect tab.texts(css(".runs span")) == ["3:05", "3:08", "3:19", "3:23"]
  wait(1s)
  tab.tap(second)
  expect tab.texts(css(".runs span")) == ["3:05", "3:19", "3:23"]
}

test "the rehearsals stay closed when another tab deletes their poem and then undoes that" {
  (tab, other) = (rehearse("Fire Drill"), open_tab("/"))
  other.click("Poems")
  other.click("Delete Fire Drill")
  other.click("Delete it")
  expect tab.count(css("dialog")) == 0
  other.click("Undo")
  expect tab.count(css("dialog")) == 0
  expect tab.has_text(css("tr", showing: "Fire Drill"), "Over in 0 of 6 runs")
  tab.click("Rehearse Fire Drill")
  expect tab.count(css(".runs li")) == 6
}
