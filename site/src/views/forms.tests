import test_tabs { BrowserTab, css, open_tab }

with test_tabs

// Opens each dialog that takes input, and may change one of its fields.
fn open_each_form(is_changed: Bool) -> BrowserTab {
  (screen, button, field, typed) = each(
    ("Poems", "Add a poem", "Title", "Salt"),
    ("Poems", "Add a poem", "Rehearsal times (optional)", "3:00"),
    ("Poems", "Edit Fire Drill", "First line (optional)", ""),
    ("Poems", "Rehearse Fire Drill", "Type a time", "3:00"),
    ("Bout", "Edit rules", "Rounds", "5"),
    ("Bout", "Edit rules", "Time limit", "2:"),
    ("Bout", "Edit rules", "Seconds of grace", "20"),
    ("Team", "Rename June", "Name", "Juniper"),
  )
  tab = open_tab("/")
  tab.click(screen)
  tab.click(button)
  if is_changed { tab.type(field, typed) }
  tab
}

test "Escape asks first exactly when a form has something unsaved" {
  is_changed = each(true, false)
  tab = open_each_form(is_changed)
  tab.press("escape")
  expect tab.is_visible("Stay") == is_changed
  if is_changed { tab.click("Leave") }
  expect tab.count(css("dialog")) == 0 and tab.is_disabled("Undo")
  tab.reload()
  expect tab.browser_messages().is_empty()
}

test "a reload asks first exactly when a form has something unsaved" {
  is_changed = each(true, false)
  tab = open_each_form(is_changed)
  tab.reload()
  expect tab.browser_messages().has("Leave site?") == is_changed
}
