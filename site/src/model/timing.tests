expect clock(185) == "3:05" and clock(59) == "0:59" and clock(600) == "10:00"

test "a time can be typed on a phone's number pad" {
  expect read_clock(each("3:05", "3.05", "3,05", " 03:05 ")) == 185
}

test "a time that's unclear or impossible is refused" {
  expect read_clock(each("", "3", "185", "3.5", "3:60", "0:00", "-3:05", "3:-5", "60:00")) is none
  expect read_clock(each(":05", "3:", "3:055", "1:03:05", "a:bc", "99999999999999999999:00"))
    is none
}

test "every time reads back as it was written" {
  for seconds in 1..=max_seconds { expect read_clock(clock(seconds)) == seconds }
}

test "only a run past the cutoff is over, and equal runs each count" {
  expect count_overtime([191, 190, 120, 191, 189], 190) == Overtime { over: 2, runs: 5 }
}

test "a run that's shown as the cutoff is over if it's past it at all" {
  expect run_clock(each(189.5, 190, 190.01, 190.49)) == "3:10"
  expect count_overtime([189.5, 190, 190.01, 190.49], 190) == Overtime { over: 2, runs: 4 }
}

test "a run is shown to the nearest second, and a half goes up" {
  expect run_clock(178.49) == "2:58" and run_clock(178.5) == "2:59" and run_clock(179.96) == "3:00"
  expect run_clock(1) == "0:01" and run_clock(3598.5) == "59:59"
}

test "a poem is often over once half of its runs are" {
  expect count_overtime([], 190).risk() == :untimed
  expect count_overtime([190], 190).risk() == :spotless
  expect count_overtime([191, 100, 100], 190).risk() == :sometimes
  expect count_overtime([191, 100], 190).risk() == :often
}

test "several times are read together, or not at all" {
  expect read_clocks(" 3:05,2:58, 3,05  3.05") == [185, 178, 185, 185]
  expect read_clocks(" ").is_empty()
  expect read_clocks("3:05 3,5") fails UnclearTime { word: "3,5" }
}
