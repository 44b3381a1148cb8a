import test_tabs { css, open_tab }
import ./helpers {
  delete_poem, download_backup, end_tournament, held, hold, is_in_bout, next_bout, offered,
  overtaken, perform, performed, reach_bout_2, recast, retitle, set_rule, sidelined,
}

with test_tabs

test "a tournament starts from the bout as it stands, and Next bout replaces New bout" {
  tab = open_tab("/")
  expect tab.is_visible("New bout") and tab.count(css(".tournament")) == 0
  tab.click("Start a tournament")
  expect is_in_bout(tab, 1) and performed(tab) == ["Group Chat, 3 A.M."]
  expect tab.is_visible("Next bout") and not tab.is_visible("New bout")
  tab.click("Undo")
  expect tab.is_visible("Undid starting a tournament.") and tab.is_visible("New bout")
}

test "an earlier bout can be read in order, after a reload and in another tab" {
  (tab, other) = (open_tab("/"), open_tab("/"))
  reach_bout_2(tab)
  tab.reload()
  for either in [tab, other] {
    expect is_in_bout(either, 2) and performed(either).is_empty()
    expect either.texts(css(".earlier-bout :is(h3, cite, small)")) == [
      "Bout 1",
      "Group Chat, 3 A.M.", "Imani, Dev and Theo",
      "Random Screening", "Dev",
      "Hot Comb Gospel", "Imani",
      "Abuela Reviews the Afterlife", "Rosa",
    ]
  }
}

test "Next bout asks first, says if rounds are open, and keeps the rules and the absences" {
  tab = open_tab("/")
  tab.click("Start a tournament")
  set_rule(tab, "Rounds", "2")
  tab.click("Next bout")
  expect tab.has_text(css("dialog"), "1 round is still open.")
  tab.click("Cancel")
  expect is_in_bout(tab, 1)

  perform(tab, "Random Screening")
  tab.click("Start the next bout")
  expect not tab.has_text(css("dialog"), "still open")
  tab.click("Start bout 2")
  expect tab.is_visible("Round 1 of 2") and not tab.is_checked("June is here")
  expect is_in_bout(tab, 2) and not tab.is_visible("Next bout")
  tab.click("Undo")
  expect is_in_bout(tab, 1) and performed(tab).size == 2
}

test "ending the tournament asks first, keeps the current bout, and can be undone" {
  tab = open_tab("/")
  reach_bout_2(tab)
  perform(tab, "Say My Whole Name")
  tab.click("End the tournament")
  tab.click("Cancel")
  expect is_in_bout(tab, 2)
  end_tournament(tab)
  expect performed(tab) == ["Say My Whole Name"] and tab.is_visible("New bout")
  tab.click("Start a tournament")
  expect is_in_bout(tab, 1) and tab.is_visible("None yet.")
  tab.click("Undo")
  tab.click("Undo")
  expect is_in_bout(tab, 2)
}

test "starting an empty team ends the tournament, and says so first" {
  tab = open_tab("/")
  reach_bout_2(tab)
  expect download_backup(tab).contains("tournament")
  tab.click("Start your own")
  expect tab.has_text(css("dialog"), "It ends the tournament too.")
  tab.click("Clear it all")
  expect not download_backup(tab).contains("tournament")
}

test "a question about one bout does nothing once another tab has gone on to the next" {
  (tab, other) = (open_tab("/"), open_tab("/"))
  (button, yes) = each(
    ("New bout", "Clear the set list"),
    ("Next bout", "Start bout 2"),
    ("End the tournament", "End it"),
  )
  if button != "New bout" { tab.click("Start a tournament") }
  tab.click(button)
  if button == "New bout" { other.click("Start a tournament") }
  next_bout(other)
  perform(other, "Hot Comb Gospel")
  tab.click(yes)
  expect tab.is_visible(overtaken) and is_in_bout(tab, 2) and performed(tab) == ["Hot Comb Gospel"]
}

test "a tab that hasn't heard of a tournament can't start another over it" {
  (tab, elsewhere) = (open_tab("/"), open_tab("/", browser: "phone"))
  reach_bout_2(elsewhere)
  tab.store(:unsent, "notebook", elsewhere.stored(:unsent, "notebook"), is_heard: false)
  tab.click("Start a tournament")
  expect tab.is_visible(overtaken) and is_in_bout(tab, 2)
}

test "reopening takes the latest bout, and leaves the rules and the absences as they are" {
  tab = open_tab("/")
  reach_bout_2(tab)
  perform(tab, "Say My Whole Name")
  next_bout(tab)
  set_rule(tab, "Rounds", "3")
  tab.click("Imani is here")
  tab.click("Reopen last bout")
  expect is_in_bout(tab, 2) and performed(tab) == ["Say My Whole Name"]
  expect tab.is_visible("Round 2 of 3") and not tab.is_checked("Imani is here")

  tab.click("Take back Say My Whole Name")
  tab.click("Reopen last bout")
  for title in performed(tab) { tab.click("Take back {title}") }
  expect is_in_bout(tab, 1) and not tab.is_visible("Reopen last bout")
}

test "reopening can't erase a poem that this tab hasn't heard was marked" {
  (tab, elsewhere) = (open_tab("/"), open_tab("/", browser: "phone"))
  for either in [tab, elsewhere] { reach_bout_2(either) }
  perform(elsewhere, "Say My Whole Name")
  tab.store(:unsent, "notebook", elsewhere.stored(:unsent, "notebook"), is_heard: false)
  tab.click("Reopen last bout")
  expect tab.is_visible(overtaken) and performed(tab) == ["Say My Whole Name"]
}

test "a poem stays spent when it's retitled and recast, and can't be deleted until the end" {
  tab = open_tab("/")
  reach_bout_2(tab)
  recast(tab, "Random Screening", "Rosa")
  retitle(tab, "Random Screening", "Gate 12")
  expect sidelined(tab).has("Gate 12: Performed in bout 1") and offered(tab).size == 8
  expect tab.texts(css(".earlier-bout li:nth-child(2) > *")) == ["Gate 12", "Dev"]

  if each("off", "on") == "on" { tab.click("Bout 1 may be repeated") }
  tab.click("Poems")
  tab.click("Delete Gate 12")
  expect tab.count(css("dialog")) == 0
  expect tab.is_visible(
    "“Gate 12” was performed in bout 1, so it can't be deleted until the tournament ends."
  )

  hold(tab, ["Fire Drill"])
  expect held(tab) == ["Fire Drill"]
  end_tournament(tab)
  expect offered(tab).size == 12 and held(tab).is_empty()
  delete_poem(tab, "Gate 12")
  expect tab.is_visible("13 poems")
}

test "a question that was left open doesn't delete a poem that another tab has spent" {
  (tab, other) = (open_tab("/"), open_tab("/"))
  tab.click("Poems")
  tab.click("Delete Hot Comb Gospel")
  reach_bout_2(other)
  tab.click("Delete it")
  expect tab.is_visible("14 poems") and tab.has_text(css(".toast"), "was performed in bout 1")
}
