import test_tabs { css, open_tab }
import ./helpers {
  add_poem, delete_poem, download_backup, edit_poem, new_bout, next_bout, offered, perform,
  pick_performer, rehearse, restore, start_poem,
}

with test_tabs

test "a new poem is offered under its moods, with its overtime" {
  tab = open_tab("/")
  add_poem(tab, "Salt", ["Theo", "Rosa"], ["Joyful", "Strange", "Joyful"], "3:11, 3:11 2:50")
  tab.click("Bout")
  tab.click("Strange")
  expect tab.texts(css(".choice:last-child :is(.mood, h3, .cast, .overtime)"))
    == ["Strange", "Salt", "Rosa and Theo", "Over in 2 of 3 runs"]
}

test "a form with a mistake saves nothing, and keeps what was typed" {
  tab = open_tab("/")
  add_poem(tab, "fire drill", [], [], "3:05 3:5")
  expect tab.is_visible("“3:5” isn't a time. Write minutes and seconds, such as 3:05.")
  tab.type("Rehearsal times (optional)", "")
  tab.click("Save poem")
  expect tab.is_visible("There's already a poem with that title.")
  tab.type("Title", "Salt")
  tab.click("Save poem")
  expect tab.is_visible("Choose who performs it.")
  tab.click("Cancel")
  expect tab.is_visible("14 poems") and tab.is_disabled("Undo")
  tab.click("Add a poem")
  expect tab.value("Title") == ""
}

test "recasting a poem with an absent poet withdraws it" {
  tab = open_tab("/")
  edit_poem(tab, "Hot Comb Gospel")
  pick_performer(tab, "June")
  tab.click("Save poem")
  expect offered(tab).size == 10 and not offered(tab).has("Hot Comb Gospel")
}

test "saving a poem as it was changes nothing" {
  tab = open_tab("/")
  edit_poem(tab, "What the River Kept")
  tab.click("Save poem")
  expect tab.count(css("dialog")) == 0 and tab.is_disabled("Undo")
}

test "a performed poem can't be freed by renaming, recasting or deleting it" {
  tab = open_tab("/")
  before = offered(tab)
  edit_poem(tab, "Group Chat, 3 A.M.")
  tab.type("Title", "Read Receipts")
  pick_performer(tab, "Rosa")
  tab.click("Save poem")
  tab.click("Delete Read Receipts")
  expect tab.is_visible("“Read Receipts” is on this bout's set list, so it can't be deleted yet.")
  tab.click("Bout")
  expect tab.texts(css(".tape p > *")) == ["Read Receipts", "Imani, Dev and Theo"]
  expect offered(tab) == before
}

test "a deleted poem is no longer offered, until that's undone" {
  tab = open_tab("/")
  delete_poem(tab, "Fire Drill")
  expect not offered(tab).has("Fire Drill")
  tab.click("Undo")
  expect offered(tab).has("Fire Drill")
}

test "a performed poem can't be entered again with a phone's curly apostrophe" {
  tab = open_tab("/")
  perform(tab, "Ode to My Father's Voicemail")
  add_poem(tab, "Ode to My Father’s Voicemail", ["Rosa"], [], "")
  expect tab.is_visible("There's already a poem with that title.")
}

test "Escape after picking a performer doesn't lose a new poem and its times" {
  tab = open_tab("/")
  start_poem(tab, "Salt")
  tab.type("Rehearsal times (optional)", "3:00 3:11")
  pick_performer(tab, "Rosa")
  tab.press("escape")
  tab.click("Stay")
  tab.click("Save poem")
  expect tab.is_visible("Salt") and tab.is_visible("Over in 1 of 2 runs")
}

test "a new poem's times can have fractions, and a backup brings them back" {
  tab = open_tab("/")
  add_poem(tab, "Last Call", ["Rosa"], [], "2:51.2,3:24.75, 3:06")
  if each("at once", "from a backup") == "from a backup" {
    backup = download_backup(tab)
    tab.click("Start an empty team")
    tab.click("Clear it all")
    restore(tab, backup)
  }

  rehearse(tab, "Last Call")
  expect tab.texts(css(".runs span")) == ["2:51", "3:25", "3:06"]
  expect tab.texts(css("dialog .overtime")) == ["Over in 1 of 3 runs"]
}

test "a spent poem can't be entered again with other punctuation" {
  tab = open_tab("/")
  new_bout(tab)
  tab.click("Start a tournament")
  add_poem(tab, "Dear Mom—Again", ["Rosa"], [], "")
  perform(tab, "Dear Mom—Again")
  next_bout(tab)

  for title in ["Dear Mom--Again", "Dear Mom - Again", "dear mom, again"] {
    add_poem(tab, title, ["Rosa"], [], "")
    expect tab.is_visible("There's already a poem with that title.")
    tab.click("Cancel")
  }

  add_poem(tab, "Dear Mom Again 2", ["Rosa"], [], "")
  expect tab.is_visible("16 poems")
}
