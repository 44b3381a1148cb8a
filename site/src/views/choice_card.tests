// These read the sample bout. Imani, Dev and Theo have been on once, and June is away.
import test_tabs { css, open_tab }

with test_tabs

test "the poems that can go on are listed safest first, with their overtime" {
  tab = open_tab("/")
  titles = tab.texts(css(".choice h3"))
  counts = tab.texts(css(".choice .overtime"))
  expect List.filled_by(titles.size, at => "{titles[at]}: {counts[at]}") == [
    "Ode to My Father's Voicemail: Over in 0 of 6 runs",
    "Hot Comb Gospel: Over in 0 of 5 runs",
    "Duet for One Umbrella: Over in 0 of 4 runs",
    "Inventory of My Brother's Room: Over in 0 of 3 runs",
    "Abuela Reviews the Afterlife: Over in 1 of 6 runs",
    "Two Truths and a Landlord: Over in 1 of 5 runs",
    "Say My Whole Name: Over in 2 of 7 runs",
    "The Moth Explains Himself: Never timed",
    "Random Screening: Over in 3 of 5 runs",
    "What the River Kept: Over in 4 of 6 runs",
    "Fire Drill: Over in 0 of 6 runs",
  ]
}

test "a card says what its poem rules out, and what it leaves" {
  tab = open_tab("/")
  expect tab.texts(css(".choice:nth-child(3) :is(.cast, .spread, footer p)")) == [
    "Imani and Theo",
    "2:45 to 2:51",
    "Rules out 6: Fire Drill · Hot Comb Gospel · Inventory of My Brother's Room · Two Truths and a Landlord · Say My Whole Name · The Moth Explains Himself",
    "Leaves 4 poems for rounds 3 and 4, but nothing joyful or strange",
  ]
}

test "only the dead end is flagged" {
  tab = open_tab("/")
  expect tab.texts(css(".dead-end h3")) == ["Fire Drill"]
  expect tab.texts(css(".flag")) == ["Dead end. Leaves no way to fill rounds 3 and 4."]
}

test "the chart has a bar for each run, above the line only if it was over" {
  tab = open_tab("/")

  // Random Screening ran 3:05, 3:14, 3:08, 3:19 and 3:23, against a cutoff of 3:10.
  var bars = List<Text>()
  for place in 1..=tab.count(css(".choice:nth-child(9) .timings rect")) {
    bar = css(".choice:nth-child(9) .timings rect:nth-of-type({place})")
    bars.push(["class", "y", "height"].map(name => tab.attribute(bar, name) else "").join(" "))
  }

  expect bars == [
    "pace-in_grace 0 5", "pace-over -4 4", "pace-in_grace 0 2", "pace-over -9 9",
    "pace-over -13 13",
  ]
}

test "a long list is cut short on the card, and is whole in the closer look" {
  tab = open_tab("/")
  line = tab.texts(css(".dead-end .rules-out"))[0]
  expect line.starts_with("Rules out 8: ") and line.ends_with("Say My Whole Name · and 2 more")
  tab.click("Fire Drill")
  expect tab.count(css(".ruled-out li")) == 8
}
