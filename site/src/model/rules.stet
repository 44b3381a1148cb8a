// A bout's rules for time and appearances, which differ from one slam to the next.
import ./poem { Kind }
import ./timing { Elapsed, Seconds }

// Looking ahead tries every way to fill a bout, which is only quick for a few rounds.
pub const max_rounds = 6
pub const max_grace = 60

pub type Count = Int where 0 <= it <= max_rounds
pub type PositiveCount = Int where 1 <= it <= max_rounds
pub type Grace = Int where 0 <= it <= max_grace

// The limits on appearances and solos are for each poet, and those on group pieces for the team.
pub data Rules {
  rounds: PositiveCount = 4,
  time_limit: Seconds = 180,
  grace: Grace = 10,
  max_appearances: PositiveCount = 2,
  max_solos: Count = 1,
  min_groups: Count = 0,
  max_groups: Count = 2,
}

// The longest that a poem can take without being over time.
pub fn Rules.cutoff(self) -> Int { @time_limit + @grace }

// How many of the team's rounds may go to one kind of poem. Solos can only have the rounds that
// aren't owed to group pieces.
pub fn Rules.rounds_for(self, kind: Kind) -> Int {
  match kind {
    :solo => @rounds - @min_groups
    :group => @max_groups
  }
}

pub type Pace = on_time | in_grace | over

pub fn Rules.pace(self, run: Elapsed) -> Pace {
  // A run is drawn as over exactly when it's counted as over.
  claim (result == :over) == (run.units > 100 * (@time_limit + @grace))
  claim (result == :on_time) == (run.units <= 100 * @time_limit)

  if run > Elapsed(@cutoff()) { return :over }
  if run > Elapsed(@time_limit) { :in_grace } else { :on_time }
}
