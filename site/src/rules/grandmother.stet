// Grandmother herds by a rule of thumb, and gives the player a score to beat. She watches the grass
// but doesn't plan around floods or births, so a herder who does can do better.
import ./flags { Flags, Tally, first_of_six, flags_won, springs_in_six }
import ./mountain { Vigors, full_vigor }
import ./route { leg_from }
import ./season { Season }
import ./year { Year }

// Her season, on the same mountain and in the same weather.
pub fn herd_for(year: Year, vigors: Vigors) -> Season {
  var season = Season(year, vigors)
  while not season.is_over() {
    if would_move(season) { season.move_on() }

    // If she can't leave today, she grazes and thinks again tomorrow.
    season.stay()
    season.pass_day()
  }

  season
}

// The flags that she won when she was young, in the six that this year is in. She began it with
// every meadow whole, and lived with her own wear.
pub fn record(year: Year) -> Tally { six_from(first_of_six(year)) }

fn six_from(first: Year) -> Tally {
  var springs = List<Flags?>(), vigors = copy full_vigor
  for year in first..first + springs_in_six {
    season = herd_for(year, vigors)
    springs.push(flags_won(season))
    vigors = season.mountain.next_vigors()
  }

  Tally { springs }
}

// It's given nothing of the player's but the year, and even that only picks the six.
pub proof fn a_six_has_one_record(year: Year, other: Year) {
  require (year - 1) / 6 == (other - 1) / 6
  claim record(year) == record(other)
}

fn would_move(season: Season) -> Bool {
  leg = leg_from(season.herd.camp) else return false
  here = season.mountain.meadow(season.herd.camp)
  season.mountain.meadow(leg.to).richness() > here.richness()
}
