import test_tabs { open_tab }
import ./views/helpers { offered, perform, performed }

with test_tabs

test "Undo goes back one change at a time, and says what it undid" {
  tab = open_tab("/")
  before = offered(tab)
  expect tab.is_disabled("Undo")
  perform(tab, "Hot Comb Gospel")
  tab.click("Dev is here")
  tab.click("Undo")
  expect tab.is_visible("Undid marking Dev as away.") and performed(tab).size == 2
  tab.click("Undo")
  expect offered(tab) == before and tab.is_disabled("Undo")
}

test "a slip on New bout can be declined, or undone" {
  tab = open_tab("/")
  tab.click("New bout")
  tab.click("Cancel")
  expect performed(tab) == ["Group Chat, 3 A.M."]
  tab.click("New bout")
  tab.click("Clear the set list")
  expect performed(tab).is_empty()
  tab.click("Undo")
  expect performed(tab) == ["Group Chat, 3 A.M."]
}

test "Undo can't erase what another tab has marked" {
  (tab, other) = (open_tab("/"), open_tab("/"))
  perform(tab, "Hot Comb Gospel")
  perform(other, "Random Screening")
  expect tab.is_disabled("Undo") and performed(tab).size == 3
}
