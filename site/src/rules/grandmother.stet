// Grandmother herds by a rule of thumb, and gives the player a score to beat. She watches the grass
// but doesn't plan around floods or births, so a herder who does can do better.
import ./mountain { Vigors }
import ./route { leg_from }
import ./season { Season }
import ./year { Year }

// Her season, on the same mountain and in the same weather.
pub fn herd_for(year: Year, vigors: Vigors) -> Season {
  var season = Season(year, vigors)
  while not season.is_over() {
    if would_move(season) { season.move_on() }

    // If she can't leave today, she grazes and thinks again tomorrow.
    season.stay()
    season.pass_day()
  }

  season
}

fn would_move(season: Season) -> Bool {
  leg = leg_from(season.herd.camp) else return false
  here = season.mountain.meadow(season.herd.camp)
  season.mountain.meadow(leg.to).richness() > here.richness()
}
