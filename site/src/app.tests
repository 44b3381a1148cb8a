import json
import test_tabs { BrowserTab, css, open_tab, wait }
import ./model/sample { sample_notebook }
import ./views/helpers {
  add_poem, choose_backup, dead_ends, hold, offered, open_touch_screen, perform, performed,
  reach_bout_2, rehearse, set_rule,
}

with test_tabs

test "the example in README.md runs as shown" {
  tab = open_tab("/")
  expect tab.is_visible("Round 2 of 4") and not tab.is_checked("June is here")

  tab.click("Fierce")
  expect tab.is_visible("3 poems like that can go on, including 1 dead end.")
  expect offered(tab) == ["Say My Whole Name", "Random Screening", "Fire Drill"]
  expect tab.texts(css(".dead-end :is(h3, .overtime, .flag)"))
    == ["Fire Drill", "Over in 0 of 6 runs", "Dead end. Leaves no way to fill rounds 3 and 4."]

  tab.click("Say My Whole Name")
  expect tab.texts(css("dialog .overtime")) == ["Over in 2 of 7 runs"]
  expect tab.texts(css(".ruled-out span"))
    == ["Fire Drill", "Hot Comb Gospel", "Duet for One Umbrella"]
  expect tab.texts(css(".ruled-out small")).all(it => it == "Imani would have no appearances left")
  expect tab.texts(css(".finish span"))
    == ["Ode to My Father's Voicemail", "Inventory of My Brother's Room"]

  tab.click("Mark performed")
  expect performed(tab) == ["Group Chat, 3 A.M.", "Say My Whole Name"]
  expect tab.is_visible("Round 3 of 4") and tab.is_visible("7 poems can go on.")

  tab.click("Undo")
  expect tab.is_visible("Round 2 of 4")
}

test "a coach goes from the sample to a bout with her own team" {
  tab = open_tab("/")
  tab.click("Start your own")
  tab.click("Clear it all")
  expect not tab.is_visible("Start your own")

  // Both of the empty screens lead her to the poets first.
  tab.click(each("Bout", "Poems"))
  tab.click("Add your poets")
  for name in ["Ana", "Bo"] {
    tab.type("New poet's name", name)
    tab.press("enter")
  }

  tab.click("Add their poems")
  add_poem(tab, "Salt", ["Ana"], ["Fierce"], "3:00")
  add_poem(tab, "Tide", ["Bo"], [], "")
  add_poem(tab, "Salt Tide", ["Ana", "Bo"], ["Tender"], "2:40")
  tab.click("Bout")
  expect tab.is_visible("There's no way to fill rounds 1 to 4.")
  set_rule(tab, "Rounds", "2")
  set_rule(tab, "Appearances per poet", "1")
  tab.reload()
  expect offered(tab) == ["Salt", "Tide", "Salt Tide"] and dead_ends(tab) == ["Salt Tide"]
  expect tab.texts(css(".flag")) == ["Dead end. Leaves no way to fill round 2."]
  perform(tab, "Tide")
  perform(tab, "Salt")
  expect performed(tab) == ["Tide", "Salt"] and tab.is_visible("That's the bout.")
}

fn open_in_or_out_of_tournament() -> BrowserTab {
  tab = open_tab("/")
  if each("one bout", "tournament") == "tournament" {
    reach_bout_2(tab)
    hold(tab, ["Fire Drill"])
  }

  tab
}

test "random use never breaks the page" {
  set_time_limit(120s)
  tab = open_in_or_out_of_tournament()
  tab.click(each("Bout", "Poems", "Team"))
  tab.run_random_steps(60)
}

test "every screen fits a small phone" {
  set_time_limit(120s)
  tab = open_in_or_out_of_tournament()
  tab.resize(340, 700)
  for screen in ["Poems", "Team", "Bout"] {
    tab.click(screen)
    expect not tab.overflows_horizontally(css("html"))
  }
}

test "the page opens again with no signal" {
  tab = open_tab("/")
  perform(tab, "Hot Comb Gospel")
  wait(5s)
  tab.set_network(:offline)
  tab.reload()
  perform(tab, "Random Screening")
  expect performed(tab).size == 3
}

test "in every list, pressing a row's remove button twice removes just that row" {
  set_time_limit(120s)
  tab = open_touch_screen()
  (rows, first_removable) = each((".tape", 1), (".runs li", 1), (".team li", 6))
  match rows {
    ".tape" => perform(tab, "Hot Comb Gospel")
    ".runs li" => {
      rehearse(tab, "The Moth Explains Himself")
      tab.type("Type a time", "3:11 3:11 3:11")
      tab.press("enter")
    }
    else => {
      tab.click("Team")
      for name in ["Ana", "Bo"] {
        tab.type("New poet's name", name)
        tab.press("enter")
      }
    }
  }

  wait(1s)
  before = tab.count(css(rows))
  button = css("{rows}:nth-child({first_removable}) button:last-of-type")
  if each("finger", "keyboard") == "finger" {
    tab.tap(button)
    tab.tap(button)
  } else {
    tab.press_in(button, "enter")
    tab.press("enter")
  }

  expect tab.count(css(rows)) == before - 1
}

test "no dialog that another tab's change has closed opens again when that's undone" {
  set_time_limit(120s)
  (screen, button) = each(
    ("Bout", "Fire Drill"),
    ("Bout", "Edit rules"),
    ("Poems", "Add a poem"),
    ("Poems", "Edit Fire Drill"),
    ("Poems", "Rehearse Fire Drill"),
    ("Poems", "Delete Fire Drill"),
    ("Team", "Rename June"),
    ("Team", "Restore a backup"),
  )
  (tab, sample) = (open_tab("/"), sample_notebook())
  tab.click(screen)
  if button == "Restore a backup" {
    choose_backup(tab, json.encode(sample))
  } else {
    tab.click(button)
  }

  expect tab.count(css("dialog")) == 1

  var changed = Notebook.blank()
  match each("no team", "another team", "one poem fewer") {
    "another team" => _ = changed.team.add_poet("Ana")
    "one poem fewer" => {
      changed = copy sample
      changed.delete_poem(sample.team.poems[1])
    }
    else => {}
  }

  tab.hide()
  tab.store(:unsent, "notebook", json.encode(changed))
  still_open = tab.count(css("dialog"))
  tab.store(:unsent, "notebook", json.encode(sample))
  tab.show()
  expect tab.count(css("dialog")) == still_open
}
