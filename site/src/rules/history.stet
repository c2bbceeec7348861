// The springs that have been played, which is all that's kept between visits.
import json { Json }

import ./mountain { Vigors, full_vigor }
import ./route { Camp }
import ./season { Season }
import ./year { Year }

// How a spring went, and the vigor that it left each meadow with for the next.
pub type Outcome {
  pub readonly score: Int,
  pub readonly rival_score: Int,
  pub readonly vigors: Vigors,
}
  // This is also tested as a save is read, and one that breaks it counts as damaged.
  claim 0 <= @score <= 100 and 0 <= @rival_score <= 100

pub Outcome is Json

pub data History { years: List<Outcome> = [] }
pub History is Json

pub fn outcome_of(season: Season, rival: Season) -> Outcome {
  claim every i, meadow in season.mountain.meadows { result.vigors[i] == meadow.next_vigor() }
  claim result.score == season.score() and result.rival_score == rival.score()

  vigors = season.mountain.meadows.map(meadow => meadow.next_vigor())
  Outcome { score: season.score(), rival_score: rival.score(), vigors }
}

pub fn History.next_season(self) -> Season {
  claim result.year == @years.size + 1

  // Each meadow starts with the vigor that last year left it, or in full health in the first year.
  claim every i, meadow in result.mountain.meadows {
    meadow.vigor == if @years.last() is some(last) { last.vigors[i] } else { 100 }
  }

  Season(@years.size + 1, @years.last()?.vigors else full_vigor)
}

// Once a season is in the history, the next one starts with less vigor wherever the herd
// overgrazed, and with more everywhere else, within the limits of 40% and 100%.
pub proof fn overgrazing_is_paid_for(history: History, played: Season, rival: Season, camp: Camp) {
  require history.years.last() == outcome_of(played, rival)

  spec before = played.mountain.meadow(camp)
  spec after = history.next_season().mountain.meadow(camp)
  claim if before.overgrazed_days > 0 {
    after.vigor < before.vigor or after.vigor == 40
  } else {
    after.vigor > before.vigor or after.vigor == 100
  }
}

// Adds the next year, or replaces the latest if that was played again. Any other year comes from a
// tab that has fallen behind, and is dropped.
pub fn History.record(edit self, year: Year, outcome: Outcome) {
  // No year is lost, and none but the latest is rewritten.
  claim @years.size >= old @years.size
  claim every i in 0..old @years.size - 1 { @years[i] == old @years[i] }
  claim if 0 <= year - old @years.size <= 1 { @years.size == year and @years[year - 1] == outcome }
  claim if not 0 <= year - old @years.size <= 1 { identical(self, old self) }
  claim if year > old @years.size { @years[..old @years.size] == old @years }

  if year == @years.size {
    @years[year - 1] = outcome
  } else if year == @years.size + 1 {
    @years.push(outcome)
  }
}

test "a year from a tab that has fallen behind changes nothing" {
  var history = History {}
  for (year, score) in [(1, 10), (2, 20), (2, 21), (1, 11), (4, 40)] {
    history.record(year, Outcome { score, rival_score: 0, vigors: copy full_vigor })
  }

  expect history.years.map(outcome => outcome.score) == [10, 21]
}

test "a meadow that's worn out in one year takes four years of rest to recover" {
  var history = History {}, vigors_at_home = List<Int>()
  for year in 1..=6 {
    var season = history.next_season()
    vigors_at_home.push(season.mountain.meadow(:home).vigor)
    if year > 1 { season.move_on() }
    while not season.is_over() { season.pass_day() }
    history.record(year, outcome_of(season, season))
  }

  expect vigors_at_home == [100, 40, 55, 70, 85, 100]
}
