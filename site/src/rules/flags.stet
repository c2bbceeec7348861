// The prayer flags that a spring wins, and their tally over six springs.
import ./mountain { Vigors }
import ./season { Season }
import ./strength { strong_calves }
import ./year { Year }

pub const springs_in_six = 6

// Every year is in just one six.
pub fn first_of_six(year: Year) -> Year {
  claim result % 6 == 1 and result <= year < result + 6

  year - (year - 1) % springs_in_six
}

pub fn last_of_six(year: Year) -> Year { first_of_six(year) + springs_in_six - 1 }

pub fn ends_six(year: Year) -> Bool { year % springs_in_six == 0 }

pub data Flags { calves: Int, meadows: Int }

pub fn Flags.total(self) -> Int { @calves + @meadows }

pub fn flags_for(year: Year, calves: Int, next_vigors: Vigors) -> Flags {
  claim result.calves == calves
  claim result.meadows == if year % 6 == 0 { next_vigors.count(vigor => vigor == 100) } else { 0 }

  Flags { calves, meadows: if ends_six(year) { next_vigors.count(it => it == 100) } else { 0 } }
}

pub fn flags_won(season: Season) -> Flags {
  claim result.calves == strong_calves(season)
  spec left = season.mountain.next_vigors()
  claim result.meadows == if season.year % 6 == 0 { left.count(vigor => vigor == 100) } else { 0 }

  flags_for(season.year, strong_calves(season), season.mountain.next_vigors())
}

// The finished springs of one six, in order. One from before there were flags is none.
pub data Tally { springs: List<Flags?> }

// The tally as it stood at the end of this year.
pub fn Tally.by(self, year: Year) -> Tally {
  Tally { springs: @springs[..=year - first_of_six(year)] }
}

pub fn Tally.calves(self) -> Int { @springs.sum(flags => flags?.calves else 0) }

pub fn Tally.meadows(self) -> Int { @springs.sum(flags => flags?.meadows else 0) }

pub fn Tally.total(self) -> Int {
  claim result == @calves() + @meadows()

  @springs.sum(flags => flags?.total() else 0)
}

pub fn Tally.not_counted(self) -> Int { @springs.count(flags => flags is none) }

// A six that ended before there were flags has no reckoning.
pub fn Tally.has_reckoning(self) -> Bool { @springs.get(springs_in_six - 1) is some(some(_)) }

pub type Verdict = beat | matched | fell_short

pub fn Tally.against(self, record: Tally) -> Verdict {
  spec lead = @calves() + @meadows() - record.calves() - record.meadows()
  claim (result == :beat) == (lead > 0) and (result == :fell_short) == (lead < 0)

  if @total() > record.total() { return :beat }
  if @total() == record.total() { :matched } else { :fell_short }
}
