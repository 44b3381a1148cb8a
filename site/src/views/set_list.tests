import json
import test_tabs { BrowserTab, css, open_tab }
import ../model/sample { sample_notebook }
import ../model/team { Details }
import ./helpers { performed }

with test_tabs

// The page no longer lets a performed poem or poet go, but an old notebook may have such a round.
fn open_with_a_deleted_poem() -> BrowserTab {
  saved = json.encode(sample_notebook())
    .replace(`{"poem":6,"cast":[1,2,4]}`, `{"poem":20,"cast":[21]}`)
    .replace(`"next_id":20`, `"next_id":22`)
  tab = open_tab("/")
  tab.store(:unsent, "notebook", saved)
  tab.reload()
  tab
}

test "a round whose poem and poet have gone is shown, and can be taken back" {
  tab = open_with_a_deleted_poem()
  expect tab.texts(css(".tape p > *")) == ["A deleted poem", "A former poet"]
  tab.click("Take back A deleted poem")
  expect performed(tab).is_empty() and tab.count(css(".toast")) == 0
}

test "such a round has no title to go by, so it's taken back by its id alone" {
  tab = open_with_a_deleted_poem()
  var theirs = sample_notebook()
  theirs.team.add_poem(Details { title: "Salt", cast: [theirs.team.poets[2]] }, [])
  theirs.perform(theirs.team.poems[14])
  tab.store(:unsent, "notebook", json.encode(theirs), is_heard: false)
  tab.click("Take back A deleted poem")
  expect performed(tab) == ["Group Chat, 3 A.M."] and tab.count(css(".toast")) == 0
}
