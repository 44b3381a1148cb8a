// Steps and questions that the page tests share.
import test_tabs { BrowserTab, css }

pub fn offered(tab: BrowserTab) -> List<Text> { tab.texts(css(".choice h3")) }

pub fn dead_ends(tab: BrowserTab) -> List<Text> { tab.texts(css(".dead-end h3")) }

pub fn performed(tab: BrowserTab) -> List<Text> { tab.texts(css(".tape cite")) }

pub fn perform(tab: BrowserTab, title: Str) {
  tab.click(title)
  tab.click("Mark performed")
}

pub fn set_rule(tab: BrowserTab, field: Str, typed: Str) {
  tab.click("Edit rules")
  tab.type(field, typed)
  tab.click("Save rules")
}
