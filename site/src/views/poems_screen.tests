import test_tabs { css, open_tab, wait }

with test_tabs

test "the repertoire has every poem, even those that can't go on tonight" {
  tab = open_tab("/")
  tab.click("Poems")
  expect tab.count(css(".title")) == 14
  tab.type(css("input[type=search]"), "june")
  wait(1s)
  expect tab.texts(css("tbody :is(.title b, .cast, .mood, .overtime, .spread)")) == [
    "Call and Response",
    "Rosa and June",
    "Fierce",
    "Joyful",
    "Over in 0 of 3 runs",
    "2:52 to 3:00",
    "Self-Portrait as Vending Machine",
    "June",
    "Funny",
    "Strange",
    "Over in 0 of 3 runs",
    "2:38 to 2:46",
  ]
}

test "a poem can be found by its first line" {
  tab = open_tab("/")
  tab.click("Poems")
  tab.type(css("input[type=search]"), "lottery")
  wait(1s)
  expect tab.texts(css(".title b, .overtime")) == ["Random Screening", "Over in 3 of 5 runs"]
}

test "sorting by overtime shows what needs cutting" {
  tab = open_tab("/")
  tab.click("Poems")
  tab.click("Overtime")
  expect tab.texts(css(".title b"))[12..] == ["Random Screening", "What the River Kept"]
}
