import test_tabs { css, open_tab }
import ./helpers { offered }

with test_tabs

test "a mood narrows the poems, and its button says to how many" {
  tab = open_tab("/")
  expect tab.texts(css(".mood-picker small")) == ["11", "3", "3", "5", "3", "2", "4", "1"]
  tab.click("Fierce")
  expect offered(tab) == ["Say My Whole Name", "Random Screening", "Fire Drill"]
  expect tab.is_visible("3 poems like that can go on, including 1 dead end.")
  tab.click("Any")
  expect tab.count(css(".choice")) == 11
}

test "later rounds can still use the poems that a mood hides" {
  tab = open_tab("/")
  tab.click("Strange")
  expect tab.is_visible("1 poem like that can go on.")
  expect tab.texts(css(".leaves")) == ["Leaves 7 poems for rounds 3 and 4, but nothing strange"]
}

test "less risk drops the poems that ran over, and those that were never timed" {
  tab = open_tab("/")
  tab.click("Grieving")
  tab.click("Mostly under")
  expect offered(tab) == ["Inventory of My Brother's Room", "Abuela Reviews the Afterlife"]
  expect tab.texts(css(".mood-picker small")) == ["8", "2", "3", "3", "2", "2", "3", "0"]
  tab.click("Never over")
  expect offered(tab) == ["Inventory of My Brother's Room"]
}

test "when nothing fits, one tap brings everything back" {
  tab = open_tab("/")
  tab.click("Strange")
  tab.click("Never over")
  expect tab.count(css(".choice")) == 0
  tab.click("Show all that can go on")
  expect tab.count(css(".choice")) == 11
}
