import random

expect clock(185) == "3:05" and clock(59) == "0:59" and clock(600) == "10:00"

test "a time can be typed on a phone's number pad" {
  expect read_clock(each("3:05", "3.05", "3,05", " 03:05 ")) == 185
}

test "a time that's unclear or impossible is refused" {
  expect read_clock(each("", "3", "185", "3.5", "3:60", "0:00", "-3:05", "3:-5", "60:00")) is none
  expect read_clock(each(":05", "3:", "3:055", "1:03:05", "a:bc", "99999999999999999999:00"))
    is none
}

test "every time reads back as it was written" {
  for seconds in 1..=max_seconds { expect read_clock(clock(seconds)) == seconds }
}

test "only a run past the cutoff is over, and equal runs each count" {
  expect count_overtime([191, 190, 120, 191, 189], 190) == Overtime { over: 2, runs: 5 }
}

test "a run that's shown as the cutoff is over if it's past it at all" {
  expect run_clock(each(189.5, 190, 190.01, 190.49)) == "3:10"
  expect count_overtime([189.5, 190, 190.01, 190.49], 190) == Overtime { over: 2, runs: 4 }
}

test "a run is shown to the nearest second, and a half goes up" {
  expect run_clock(178.49) == "2:58" and run_clock(178.5) == "2:59" and run_clock(179.96) == "3:00"
  expect run_clock(1) == "0:01" and run_clock(3598.5) == "59:59"
}

test "a poem is often over once half of its runs are" {
  expect count_overtime([], 190).risk() == :untimed
  expect count_overtime([190], 190).risk() == :spotless
  expect count_overtime([191, 100, 100], 190).risk() == :sometimes
  expect count_overtime([191, 100], 190).risk() == :often
}

test "several times are read together, or not at all" {
  expect read_runs(" 3:05,2:58, 3,05  3.05") == [185, 178, 185, 185]
  expect read_runs(" ").is_empty()
  expect read_runs("3:05 3,5") fails UnclearTime { word: "3,5" }
}

test "pasted times with a no-break space or a direction mark are refused" {
  word = each("2:58\u{a0}3:04", "\u{200e}03:04.62")
  expect read_runs(word) fails UnclearTime { word }
}

test "tenths or hundredths can follow each way of writing a time" {
  whole = each("2:47", "02:47", "2.47", "2,47")
  expect read_runs("{whole}.3 {whole}.30 {whole}.03 {whole}.0") == [167.3, 167.3, 167.03, 167]
}

test "commas separate times with fractions too" {
  expect read_runs("2:51.2,3:24.75, 3:06,2.47.3,3.05 3,05.5")
    == [171.2, 204.75, 186, 167.3, 185, 185.5]
}

test "a time is in range or not as it was typed, however it would be shown" {
  expect read_runs("0:01.0 59:58.99 59:59.00") == [1, 3598.99, 3599]
  expect read_run(each("0:00.5", "0:00.99", "59:59.01", "59:59.2", "60:00.0")) is none
}

test "a fraction is one or two digits after a full stop" {
  word = each("3:04.", "3:04.123", "3:04.000", "3:04,6", "3,04,6", "3:04:6", "3:04..6", "3:04.6.1")
  expect read_runs("2:58.4 {word}") fails UnclearTime { word }
  expect read_run(each("3:04.-1", "3:04.+1", "3:04.x", "3:4.5", "3:60.1", "3.5", "184.6")) is none
}

// How an entry was read before a time could have a fraction. It shares no code with the reader.
fn read_as_before(entry: Str) -> List<Int>? {
  var times = List<Int>()
  for word in entry.words() {
    pieces = if time_as_before(word) is none { word.split(',').list() } else { [word] }
    for piece in pieces {
      if not piece.is_empty() { times.push(try time_as_before(piece)) }
    }
  }

  times
}

fn time_as_before(text: Str) -> Int? {
  if text.size is not 4 | 5 or text[text.size - 3] is not ':' | '.' | ',' { return none }
  minutes = try text[..text.size - 3].parse_digits(10)
  seconds = try text[text.size - 2..].parse_digits(10)
  if minutes < 60 and seconds < 60 and minutes + seconds > 0 {
    60 * minutes + seconds
  } else {
    none
  }
}

test "every entry of up to four numbers that could be typed before means what it did" {
  (numbers, marks) = (["", "3", "05", "59"], [":", ".", ",", " "])
  var entries: List<Text> = [""]
  for _ in 0..3 {
    entries = entries.flat_map(
      entry => numbers.flat_map(number => marks.map(mark => "{entry}{number}{mark}"))
    )
  }

  for entry in entries.flat_map(start => numbers.map(number => "{start}{number}")) {
    before = read_as_before(entry) else continue
    expect read_runs(entry) == before.map(seconds => Elapsed(seconds))
  }
}

test "any times are read back together, however each is written" (runs: List<RunTime>, seed: u32) {
  var rng = random.new(seed), entry = ""
  for run in runs {
    (seconds, hundredths) = (run.units / 100, run.units % 100)
    var fractions: List<Text> = [".{hundredths.zero_pad(2)}"]
    if hundredths % 10 == 0 { fractions.push(".{hundredths / 10}") }
    if hundredths == 0 { fractions.push("") }
    (minutes, mark) = ((seconds / 60).zero_pad(1 + rng.below(2)), [":", ".", ","][rng.below(3)])
    time = "{minutes}{mark}{(seconds % 60).zero_pad(2)}{fractions[rng.below(fractions.size)]}"
    entry.add(if mark == "," { " {time} " } else { "{time}{[" ", ",", ", "][rng.below(3)]}" })
  }

  expect read_runs(entry) == runs
}
