// The springs that have been played, which is all that's kept between visits.
import json { Json }

import ./mountain { Vigors, full_vigor }
import ./season { Season }
import ./year { Year }

// How a spring went, and the vigor that it left each meadow with for the next.
pub data Outcome { score: Int, rival_score: Int, vigors: Vigors }

pub data History { years: List<Outcome> = [] }
pub History is Json

pub fn outcome_of(season: Season, rival: Season) -> Outcome {
  claim every i, meadow in season.mountain.meadows { result.vigors[i] == meadow.next_vigor() }

  vigors = season.mountain.meadows.map(meadow => meadow.next_vigor())
  Outcome { score: season.score(), rival_score: rival.score(), vigors }
}

pub fn History.next_season(self) -> Season {
  Season(@years.size + 1, @years.last()?.vigors else full_vigor)
}

// Adds the next year, or replaces the latest if that was played again. Any other year comes from a
// tab that has fallen behind, and is dropped.
pub fn History.record(edit self, year: Year, outcome: Outcome) {
  // No year is lost, and none but the latest is rewritten.
  claim @years.size >= old @years.size
  claim every i in 0..old @years.size - 1 { @years[i] == old @years[i] }
  claim if 0 <= year - old @years.size <= 1 { @years.size == year and @years[year - 1] == outcome }

  if year == @years.size {
    @years[year - 1] = outcome
  } else if year == @years.size + 1 {
    @years.push(outcome)
  }
}

test "a year from a tab that has fallen behind changes nothing" {
  var history = History {}
  for (year, score) in [(1, 10), (2, 20), (2, 21), (1, 11), (4, 40)] {
    history.record(year, Outcome { score, rival_score: 0, vigors: copy full_vigor })
  }

  expect history.years.map(outcome => outcome.score) == [10, 21]
}
