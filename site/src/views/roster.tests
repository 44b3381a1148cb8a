import test_tabs { css, open_tab }
import ./helpers {
  add_poem, add_poet, end_tournament, new_bout, next_bout, perform, recast, remove_poet,
}

with test_tabs

test "each poet's solos and group pieces are counted" {
  tab = open_tab("/")
  tab.click("Team")
  expect tab.texts(css(".poet small")) == [
    "2 solos, 3 group pieces",
    "2 solos, 3 group pieces",
    "2 solos, 3 group pieces",
    "2 solos, 3 group pieces",
    "1 solo, 1 group piece",
  ]
}

test "a poet is added once, however often the form is sent" {
  tab = open_tab("/")
  add_poet(tab, "Kai")
  tab.click("Add poet")
  expect tab.is_visible("Type the poet's name.")
  add_poet(tab, "kai ")
  expect tab.is_visible("There's already a poet with that name.") and tab.is_visible("6 poets")
  remove_poet(tab, "Kai")
  expect tab.texts(css(".poet b")) == ["Imani", "Dev", "Rosa", "Theo", "June"]
}

test "a poet who is in a poem can't be removed" {
  tab = open_tab("/")
  remove_poet(tab, "June")
  expect tab.is_visible(
    "June is still in “Call and Response” and “Self-Portrait as Vending Machine”. Recast or delete each one first."
  )
  expect tab.is_visible("5 poets")
}

test "a renamed poet is still away" {
  tab = open_tab("/")
  tab.click("Team")
  tab.click("Rename June")
  tab.type("Name", "Dev")
  tab.click("Save name")
  expect tab.is_visible("There's already a poet with that name.")
  tab.type("Name", "Juniper")
  tab.click("Save name")
  tab.click("Bout")
  expect not tab.is_checked("Juniper is here") and tab.is_checked("Dev is here")
}

test "a poet who is on the set list can't be removed until that round is gone" {
  tab = open_tab("/")
  add_poet(tab, "Kai")
  add_poem(tab, "Late Entry", ["Kai"], [], "")
  perform(tab, "Late Entry")
  recast(tab, "Late Entry", "Rosa")

  remove_poet(tab, "Kai")
  expect tab.is_visible("6 poets")
  expect tab.is_visible(
    "Kai is on this bout's set list, so can't be removed. Take back their rounds or start a new bout first."
  )
  tab.click("Bout")
  expect tab.texts(css(".tape small")) == ["Imani, Dev and Theo", "Kai"]

  way_out = each("new bout", "take back")
  if way_out == "new bout" { new_bout(tab) } else { tab.click("Take back Late Entry") }
  remove_poet(tab, "Kai")
  expect tab.is_visible("5 poets")
}

test "the set list is the reason given for a poet who is also in a poem" {
  tab = open_tab("/")
  remove_poet(tab, "Theo")
  expect tab.has_text(css(".toast"), "Theo is on this bout's set list")
    and tab.is_visible("5 poets")
}

test "a poet who performed in an earlier bout can't be removed until the tournament ends" {
  tab = open_tab("/")
  add_poet(tab, "Kai")
  add_poem(tab, "Late Entry", ["Kai"], [], "")
  tab.click("Bout")
  tab.click("Start a tournament")
  perform(tab, "Late Entry")
  next_bout(tab)
  if each("off", "on") == "on" { tab.click("Bout 1 may be repeated") }
  recast(tab, "Late Entry", "Rosa")

  remove_poet(tab, "Kai")
  expect tab.is_visible("Kai performed in bout 1, so can't be removed until the tournament ends.")
  expect tab.is_visible("6 poets")
  end_tournament(tab)
  remove_poet(tab, "Kai")
  expect tab.is_visible("5 poets")
}

test "in a tournament, a new bout isn't suggested as a way to remove a poet" {
  tab = open_tab("/")
  tab.click("Start a tournament")
  remove_poet(tab, "Theo")
  expect tab.is_visible(
    "Theo is on this bout's set list, so can't be removed. Take back their rounds first."
  )
}

test "a poet whom another tab has renamed isn't removed, whatever else would keep them" {
  tab = open_tab("/")
  add_poet(tab, "Kai")
  name = each("Kai", "June", "Theo")
  ours = tab.stored(:unsent, "notebook") else panic("nothing was saved")
  tab.store(:unsent, "notebook", ours.replace(name, "Lee"), is_heard: false)
  remove_poet(tab, name)
  expect tab.is_visible("{name} was changed in another tab, so nobody was removed.")
  expect tab.is_visible("6 poets")
}
