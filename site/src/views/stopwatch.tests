import test_tabs { css, role, wait }
import ./helpers { open_rehearsal }

with test_tabs

test "a run that's a fraction of a second too long is recorded as over" {
  tab = open_rehearsal("The Moth Explains Himself")
  tab.click("Start")
  wait(65s)
  expect tab.texts(css("[role=timer]")) == ["1:05.0"]
  tab.hide()
  wait(125.4s)
  tab.show()
  expect tab.texts(css("[role=timer]")) == ["3:10.4"]
  tab.click("Stop")
  wait(5s)
  expect tab.texts(css("[role=timer].pace-over")) == ["3:10.4"]
  tab.click("Record 3:11")
  expect tab.texts(css("dialog .overtime")) == ["Over in 1 of 1 run"] and tab.is_visible("Start")
}

test "a false start, or a watch that's left running for an hour, records nothing" {
  tab = open_rehearsal("The Moth Explains Himself")
  tab.click("Start")
  tab.hide()
  wait(each(2s, 61m))
  tab.show()
  tab.click("Stop")
  tab.click("Discard")
  expect tab.texts(css("dialog .overtime")) == ["Never timed"]
}

test "Escape doesn't lose a run that's being timed" {
  tab = open_rehearsal("The Moth Explains Himself")
  tab.click("Start")
  wait(10s)
  tab.press("escape")
  wait(10s)
  tab.click("Stay")
  tab.click("Stop")
  expect tab.is_visible("Record 0:20")
}

test "double clicks start the watch once, and record one run" {
  tab = open_rehearsal("The Moth Explains Himself")
  tab.double_click("Start")
  wait(1.5s)
  tab.click("Stop")
  wait(1s)
  tab.double_click("Record 0:02")
  expect tab.texts(css(".runs span")) == ["0:02"] and tab.is_visible("Start")
}

test "the browser asks before a reload loses a run that's being timed" {
  tab = open_rehearsal("The Moth Explains Himself")
  tab.click("Start")
  wait(100s)
  tab.reload()
  expect tab.browser_messages() == ["Leave site?"]
}

test "Done asks before it loses a run that's being timed" {
  tab = open_rehearsal("Fire Drill")
  tab.click("Start")
  tab.click("Done")
  expect tab.is_visible("Leave without recording that run?")
  tab.click("Stay")
  wait(5s)
  expect tab.texts(css("[role=timer]")) == ["0:05.0"] and tab.is_visible("Stop")
  tab.click("Done")
  tab.click("Leave")
  expect tab.count(css("dialog")) == 0
  expect tab.has_text(css("tr", showing: "Fire Drill"), "Over in 0 of 6 runs")
}
