import test_tabs { css, open_tab }
import ./helpers {
  choose_backup, download_backup, held, hold, next_bout, offered, perform, performed,
}

with test_tabs

test "a poem is held from its closer look and released from the repertoire, only in a tournament" {
  (tab, other) = (open_tab("/"), open_tab("/"))
  other.click("Poems")
  tab.click("Hot Comb Gospel")
  expect not tab.is_visible("Hold for later") and not other.is_visible("Hold Hot Comb Gospel")
  tab.click("Keep looking")

  tab.click("Start a tournament")
  tab.click("Hot Comb Gospel")
  tab.click("Hold for later")
  expect tab.texts(css("dialog hgroup .held")) == ["Held"]
  expect other.texts(css(".title:has(.held) b")) == ["Hot Comb Gospel"]
  other.click("Release Hot Comb Gospel")
  expect tab.count(css(".held")) == 0 and tab.is_visible("Hold for later")
}

test "a hold is saved, and its release can be undone" {
  tab = open_tab("/")
  tab.click("Start a tournament")
  hold(tab, ["Hot Comb Gospel"])
  tab.reload()
  expect held(tab) == ["Hot Comb Gospel"] and offered(tab).size == 11
  tab.click("Hot Comb Gospel")
  tab.click("Release")
  tab.click("Keep looking")
  expect held(tab).is_empty()
  tab.click("Undo")
  expect tab.is_visible("Undid releasing “Hot Comb Gospel”.") and held(tab) == ["Hot Comb Gospel"]
}

test "a hold lasts through performances and bouts" {
  tab = open_tab("/")
  tab.click("Start a tournament")
  hold(tab, ["Hot Comb Gospel", "Group Chat, 3 A.M."])
  perform(tab, "Hot Comb Gospel")
  expect performed(tab).size == 2
  next_bout(tab)
  tab.click("Reopen last bout")
  next_bout(tab)
  tab.click("Bout 1 may be repeated")
  expect held(tab) == ["Hot Comb Gospel", "Group Chat, 3 A.M."]
}

test "a backup still restores after a held poem has been deleted" {
  tab = open_tab("/")
  tab.click("Start a tournament")
  hold(tab, ["Fire Drill", "Hot Comb Gospel"])
  tab.click("Poems")
  tab.click("Delete Fire Drill")
  tab.click("Delete it")
  choose_backup(tab, download_backup(tab))
  tab.click("Restore it")
  tab.click("Bout")
  expect held(tab) == ["Hot Comb Gospel"]
}
