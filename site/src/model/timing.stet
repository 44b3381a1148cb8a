// Times as a coach writes them, and how often a poem's rehearsals ran over.

// The longest time that can be written as minutes and seconds is 59:59.
pub const max_seconds = 3599

pub type Seconds = Int where 1 <= it <= max_seconds

// A number of seconds, to the hundredth.
pub type Elapsed = Decimal(2)

// A run keeps its fraction, since 3:10.4 is past a cutoff of 3:10 although it's shown as 3:10.
pub type RunTime = Elapsed where 1 <= it <= Elapsed(max_seconds)

pub fn nearest_second(run: RunTime) -> Seconds {
  // It's never more than half a second out, and a half goes up.
  claim 100 * result - 50 <= run.units < 100 * result + 50

  (run.units + 50) / 100
}

pub fn rounded_up(run: RunTime) -> Seconds {
  // It's past just the same cutoffs as the run is.
  claim every cutoff: Int { (result > cutoff) == (run.units > 100 * cutoff) }

  (run.units + 99) / 100
}

// Writes 185 seconds as "3:05".
pub fn clock(seconds: Int) -> Text { "{seconds / 60}:{(seconds % 60).zero_pad(2)}" }

pub fn run_clock(run: RunTime) -> Text { clock(nearest_second(run)) }

// Reads "3:05". A phone's number pad has no colon, so "3.05" and "3,05" mean the same. The seconds
// need both digits, since "3.5" could be 3:05, 3:30 or 3:50.
pub fn read_clock(text: Str) -> Seconds? {
  spelled = text.trim().replace(".", ":").replace(",", ":")
  (before, some(after)) = spelled.cut(':') else return none
  if before.size > 2 or after.size != 2 { return none }
  minutes = try before.parse_digits(10)
  seconds = try after.parse_digits(10)
  if seconds >= 60 { return none }
  Seconds.of(minutes * 60 + seconds)
}

// Also reads a time that ends in tenths or hundredths, such as "2:58.4" or "3.14.62".
fn read_run(text: Str) -> RunTime? {
  // A time in whole seconds means just what it does as a time limit.
  claim if read_clock(text) is some(seconds) { result is some(run) and run.units == 100 * seconds }

  if read_clock(text) is some(seconds) { return Elapsed(seconds) }
  (whole, some(fraction)) = text.cut_last('.') else return none
  if fraction.size > 2 { return none }
  digits = try fraction.parse_digits(10)
  hundredths = if fraction.size == 1 { 10 * digits } else { digits }
  RunTime.of(Elapsed(try read_clock(whole)) + Elapsed.units(hundredths))
}

pub data UnclearTime { word: Text }

// Reads several runs, with spaces or commas between them. If any is unclear, it reads none.
pub fn read_runs(text: Str) -> List<RunTime> {
  var times = List<RunTime>()
  for word in text.words() {
    // The comma in "3,05" is part of a time, but the one in "3:05,2:58" is between two.
    if read_run(word) is some(time) {
      times.push(time)
      continue
    }

    for piece in word.split(',') {
      if not piece.is_empty() { times.push(read_run(piece) else fail UnclearTime { word }) }
    }
  }

  times
}

// Of a poem's `runs` in rehearsal, `over` ran over.
pub data Overtime { over: Int, runs: Int }

// A run that ends exactly at the cutoff isn't over.
pub fn count_overtime(rehearsals: [RunTime], cutoff: Int) -> Overtime {
  claim result.runs == rehearsals.size
  claim result.over == rehearsals.count(run => run.units > 100 * cutoff)

  // No poem looks spotless if even one of its runs was too long.
  claim (result.over == 0) == (every run in rehearsals { run.units <= 100 * cutoff })

  var over = 0
  for run in rehearsals {
    if run > Elapsed(cutoff) { over += 1 }
  }

  Overtime { over, runs: rehearsals.size }
}

// From the safest to the riskiest. A poem that was never timed isn't taken to be safe.
pub type Risk = spotless | sometimes | untimed | often

pub fn Overtime.risk(self) -> Risk {
  if @runs == 0 { return :untimed }
  if @over == 0 { return :spotless }
  if @over < @runs - @over { :sometimes } else { :often }
}

// A sort key that puts the safest first. Between equal shares, more runs are better evidence.
pub fn Overtime.rank(self) -> (Int, Int, Int) {
  (Int(@risk()), @over * 1_000_000 / max(@runs, 1), -@runs)
}
