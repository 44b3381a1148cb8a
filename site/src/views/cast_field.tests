import json
import random
import test_tabs { BrowserTab, css, open_tab }
import unicode
import ../model/notebook { Notebook }
import ../model/team { Details }
import ./helpers { add_poet, edit_poem, offered, pick_performer, start_poem }

with test_tabs

fn enter_performer(tab: BrowserTab, typed: Str) {
  tab.type(css("#performers"), typed)
  tab.press("enter")
}

// The performers that the repertoire lists for a poem.
fn cast_of(tab: BrowserTab, title: Str) -> Text {
  at = tab.texts(css("td .title b")).find(title) else panic("{title} isn't in the repertoire")
  tab.texts(css("td .cast"))[at]
}

test "a performer whose name is half typed isn't silently left out" {
  tab = open_tab("/")
  edit_poem(tab, "Hot Comb Gospel")
  tab.type(css("#performers"), "Jun")
  tab.click("Save poem")
  expect tab.is_visible("Pick “Jun” from the list of performers, or clear it.")
  expect tab.value(css("#performers")) == "Jun"
  tab.type(css("#performers"), "June")
  tab.press("enter")
  tab.click("Save poem")
  expect tab.is_visible("Imani and June")
}

test "Enter casts the poet whose whole name was typed, and otherwise the first who's listed" {
  (entries, cast) =
    each(("Ani", "Ani"), ("ani ", "Ani"), ("Ima", "Imani"), ("Ani/Ani", "Ani"), ("Ann", "Ann"))
  tab = open_tab("/")
  for name in ["Ani", "Joanna", "Ann"] { add_poet(tab, name) }
  start_poem(tab, "Night Bus")
  for typed in entries.split('/') { enter_performer(tab, typed) }
  tab.click("Save poem")
  expect cast_of(tab, "Night Bus") == cast

  expect offered(tab).has("Night Bus")
  tab.click("{cast} is here")
  expect not offered(tab).has("Night Bus")
}

// A search for any of these finds another too.
const nested_names: List<Text> = ["Ann", "Anna", "Joanna", "Jo", "Jó", "Jo Ann", "D'Jo"]

fn respell(edit rng: random.Rng, name: Str) -> Text {
  match rng.below(5) {
    0 => unicode.upper(name)
    1 => " {name.replace(" ", "  ")} "
    2 => "\u{200b}{name.replace("'", "’")}"
    3 => "{name.replace(" ", "-").replace("'", " ")}."
    else => name
  }
}

test "in any team, whole names and Enter cast just those poets, however they're typed" {
  set_time_limit(120s)
  var rng = random.new(each(0..12)), names = copy nested_names, notebook = Notebook.blank()
  rng.shuffle(edit names)
  for name in names { notebook.team.add_poet(name) }
  tab = open_tab("/")
  tab.store(:unsent, "notebook", json.encode(notebook))
  start_poem(tab, "Salt")

  meant = List.filled_by(4, _ => names[rng.below(names.size)])
  for name in meant {
    tab.type(css("#performers"), respell(edit rng, name))

    // Coming back from another field leaves the list closed.
    if rng.below(4) == 0 { tab.focus("Title") }
    tab.press_in(css("#performers"), "enter")
    expect tab.value(css("#performers")) == "" and tab.is_focused(css("#performers"))
  }

  tab.click("Save poem")
  expect cast_of(tab, "Salt") == joined(names.filter(name => meant.has(name)))
}

test "a poet whose name has another's in it can still be picked" {
  tab = open_tab("/")
  add_poet(tab, "Ani")
  start_poem(tab, "Night Bus")
  enter_performer(tab, "Ani")
  tab.type(css("#performers"), "Ani")
  expect tab.texts(css("[role=option]")) == ["Ani (already picked)", "Imani"]
  tab.press("down")
  tab.press("enter")
  tab.click("Save poem")
  expect cast_of(tab, "Night Bus") == "Imani and Ani"
}

test "a performer doesn't turn into the poet whom another tab adds in their place" {
  (tab, other) = (open_tab("/"), open_tab("/"))
  add_poet(other, "Kai")
  start_poem(tab, "Night Bus")
  pick_performer(tab, "Kai")
  other.click("Undo")
  add_poet(other, "Lee")
  expect tab.is_visible("Another tab has changed Kai. Pick the performers again.")
  tab.click("Save poem")
  expect tab.is_visible("14 poems") and tab.value("Title") == "Night Bus"
  expect tab.is_visible("That poet has been removed from the team.")

  pick_performer(tab, "Rosa")
  tab.click("Save poem")
  expect cast_of(tab, "Night Bus") == "Rosa"
}

test "the form names each performer who has been lost, and keeps the others" {
  (tab, other) = (open_tab("/"), open_tab("/"))
  for name in ["Kai", "Lee"] { add_poet(other, name) }
  start_poem(tab, "Night Bus")
  for name in ["Kai", "Lee", "Rosa"] { pick_performer(tab, name) }
  for _ in 0..2 { other.click("Undo") }
  expect tab.texts(css("dialog .warning"))
    == ["Another tab has changed Kai and Lee. Pick the performers again."]
  tab.click("Save poem")
  expect tab.is_visible("That poet has been removed from the team.")

  pick_performer(tab, "Dev")
  expect tab.count(css("dialog .warning")) == 0
  tab.click("Save poem")
  expect cast_of(tab, "Night Bus") == "Dev and Rosa"
}

// The poets are numbered in this order, and the first two have a duet.
fn notebook_with(names: [Str]) -> Text {
  var notebook = Notebook.blank()
  for name in names { notebook.team.add_poet(name) }
  if names.size >= 2 {
    cast: List<Poet> = copy notebook.team.poets[..2]
    notebook.team.add_poem(Details { title: "Duet", cast }, [])
  }

  json.encode(notebook)
}

test "whatever another tab does to the team, a poem is saved only with those who were picked" {
  set_time_limit(120s)
  tab = open_tab("/")
  tab.store(:unsent, "notebook", notebook_with(["Ana", "Kai", "Bo"]))
  if each("new", "edited") == "new" {
    start_poem(tab, "")
    for name in ["Ana", "Kai"] { enter_performer(tab, name) }
  } else {
    edit_poem(tab, "Duet")
  }

  tab.type("Title", "Night Bus")
  tab.click("Funny")

  names = each("Ana Lee Bo", "Ana Bo Kai", "Kai Bo Ana", "Bo Ana Cy", "").words().list()
  tab.store(:unsent, "notebook", notebook_with(names), is_heard: each(true, false))
  for _ in 0..2 {
    tab.click("Save poem")
    expect tab.count(css("dialog .problem")) == 1
    expect tab.stored(:unsent, "notebook") == notebook_with(names)
    expect tab.value("Title") == "Night Bus" and tab.is_checked("Funny")
  }

  if names.is_empty() { return }
  for name in ["Ana", "Bo"] { enter_performer(tab, name) }
  tab.click("Save poem")
  expect cast_of(tab, "Night Bus")
    == joined(names.filter(name => name is "Ana" | "Bo").map(name => Text(name)))
}

test "a change to a poet who wasn't picked doesn't stop a poem from being saved" {
  tab = open_tab("/")
  tab.store(:unsent, "notebook", notebook_with(["Ana", "Kai", "Bo"]))
  edit_poem(tab, "Duet")
  tab.type("Title", "Night Bus")
  tab.store(:unsent, "notebook", notebook_with(["Ana", "Kai", "Lee"]), is_heard: each(true, false))
  tab.click("Save poem")
  expect cast_of(tab, "Night Bus") == "Ana and Kai"
}
