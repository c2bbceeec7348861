// The springs that have been played, which is all that's kept between visits.
import json { Json }

import ./flags { Flags, Tally, first_of_six, flags_for, flags_won, springs_in_six }
import ./mountain { Vigors, full_vigor }
import ./route { Camp }
import ./season { Season }
import ./strength { strong_calves }
import ./year { Year, calves_a_year }

pub type CalfCount = Int where 0 <= it <= calves_a_year

// How a spring went, and the vigor that it left each meadow with for the next.
pub type Outcome {
  pub readonly score: Int,
  pub readonly rival_score: Int,
  // This is none if the spring was finished before there were flags. It isn't the last field, so a
  // year that's cut short can't pass for one of those.
  pub readonly strong_calves: CalfCount? = none,
  pub readonly vigors: Vigors,
}
  // This is also tested as a save is read, and one that breaks it counts as damaged.
  claim 0 <= @score <= 100 and 0 <= @rival_score <= 100

pub Outcome is Json

// The meadows' flags follow from the vigors, so a save can't hold more of them than a year can win.
pub fn Outcome.flags(self, year: Year) -> Flags? { flags_for(year, try @strong_calves, @vigors) }

pub fn Outcome.flag_count(self, year: Year) -> Int {
  spec whole_meadows = if year % 6 == 0 { @vigors.count(vigor => vigor == 100) } else { 0 }
  claim result == if @strong_calves is some(calves) { calves + whole_meadows } else { 0 }

  @flags(year)?.total() else 0
}

// Whether this is the result of that season, as it's saved now or as it was before there were
// flags.
pub fn Outcome.is_of(self, season: Season, rival: Season) -> Bool {
  outcome = outcome_of(season, rival)
  self == outcome or self == Outcome { ..outcome, strong_calves: none }
}

pub type History { pub readonly years: List<Outcome> = [] }
pub History is Json

pub fn History.new() -> History { History {} }

// What could be read of a save, and whether that was all of it.
pub data Reading { history: History, is_whole: Bool }

// If a damaged name were skipped, its year would lose its flags without a word.
fn read_strictly<T: Json + Owned>(text: Str) -> T? {
  json.decode_strict<T>(text) catch json.Error(_) { none }
}

// Reads the years that come before any damage.
pub fn read_save(text: Str) -> Reading {
  // A save that has lost its list would decode as having no years.
  if read_strictly<History>(text) is some(history) and not history.years.is_empty() {
    return Reading { history, is_whole: true }
  }

  // Damaged text may not be JSON at all, so each year is cut out at its one closing brace.
  var years = List<Outcome>(), rest = text.cut('[').1 else ""
  while rest.cut('}') is (year, some(after)) {
    years.push(read_strictly<Outcome>("{year}}") else break)
    rest = after.trim().strip_prefix(",") else after
  }

  Reading { history: History { years }, is_whole: rest.words().list().join("") == "]}" }
}

pub fn outcome_of(season: Season, rival: Season) -> Outcome {
  claim every i, meadow in season.mountain.meadows { result.vigors[i] == meadow.next_vigor() }
  claim result.score == season.score() and result.rival_score == rival.score()
  claim result.flags(season.year) == flags_won(season)

  Outcome {
    score: season.score(),
    rival_score: rival.score(),
    strong_calves: strong_calves(season),
    vigors: season.mountain.next_vigors(),
  }
}

// The flags of the six that this year is in.
pub fn History.tally(self, year: Year) -> Tally {
  // Each of its finished years is there once, with the flags of the result that stands.
  spec first = first_of_six(year)
  claim result.springs.size == max(0, min(6, @years.size - first + 1))
  claim every i, won in result.springs { won == @years[first + i - 1].flags(first + i) }

  // Whatever has been saved, no six has more flags than 24 calves and 7 meadows would win.
  claim 0 <= result.calves() <= 24 and 0 <= result.meadows() <= 7

  before = first_of_six(year) - 1
  finished = (@years.size - before).clamp(0, springs_in_six)
  Tally { springs: List.filled_by(finished, i => @years[before + i].flags(before + i + 1)) }
}

// The vigors that a year starts with, which has to be one that's been played or the next.
fn History.vigors_for(self, year: Year) -> Vigors {
  if year == 1 { full_vigor } else { @years[year - 2].vigors }
}

pub fn History.next_season(self) -> Season {
  claim result.year == @years.size + 1 and @can_keep(result, none)

  // Each meadow starts with the vigor that last year left it, or in full health in the first year.
  claim every i, meadow in result.mountain.meadows {
    meadow.vigor == if @years.last() is some(last) { last.vigors[i] } else { 100 }
  }

  Season(@years.size + 1, @vigors_for(@years.size + 1))
}

// Once a season is in the history, the next one starts with less vigor wherever the herd
// overgrazed, and with more everywhere else, within the limits of 40% and 100%.
pub proof fn overgrazing_is_paid_for(history: History, played: Season, rival: Season, camp: Camp) {
  require history.years.last() == outcome_of(played, rival)

  spec before = played.mountain.meadow(camp)
  spec after = history.next_season().mountain.meadow(camp)
  claim if before.overgrazed_days > 0 {
    after.vigor < before.vigor or after.vigor == 40
  } else {
    after.vigor > before.vigor or after.vigor == 100
  }
}

// Whether a season belongs in this history. If it's a replay, `replaces` is the result that the
// player chose to play again.
pub fn History.can_keep(self, season: Season, replaces: Outcome?) -> Bool {
  0 <= season.year - @years.size <= 1
    and season.mountain.vigors() == @vigors_for(season.year)
    and @years.get(season.year - 1) == replaces
}

// The result that's saved for this season's year, if the season is over and that result is its own.
pub fn History.result_of(self, season: Season, rival: Season) -> Outcome? {
  saved = try @years.get(season.year - 1)
  if season.is_over() and saved.is_of(season, rival) { saved } else { none }
}

// Whether a finished season is a replay that could be kept, but is lower than the earlier one in
// its score or its flags.
pub fn History.outdoes(self, season: Season, replaces: Outcome?) -> Bool {
  @can_keep(season, replaces)
    and @years.get(season.year - 1) is some(earlier)
    and (earlier.score > season.score()
      or earlier.flag_count(season.year) > flags_won(season).total())
}

// Adds the next year, or replaces the latest if that was played again, and as well or better. A
// season that doesn't fit these years is dropped.
pub fn History.keep(
  edit self,
  season: Season,
  rival: Season,
  replaces: Outcome?,
  even_if_lower: Bool = false,
) {
  // No year is lost, and none but the latest is rewritten.
  claim @years.size >= old @years.size
  claim every i in 0..old @years.size - 1 { @years[i] == old @years[i] }
  claim if season.year > old @years.size { @years[..old @years.size] == old @years }

  // No score falls unless the player has asked for that, and nor does any year's count of flags.
  claim even_if_lower or every i, outcome in old @years { @years[i].score >= outcome.score }
  claim even_if_lower
    or every i, outcome in old @years { @years[i].flag_count(i + 1) >= outcome.flag_count(i + 1) }

  // No result changes unless the player chose to replay it.
  claim every i, outcome in old @years { @years[i] == outcome or replaces == outcome }

  // A spring is kept only if it was played on the meadows that the year before it left.
  claim identical(self, old self) or every i, meadow in season.mountain.meadows {
    meadow.vigor == if season.year == 1 { 100 } else { @years[season.year - 2].vigors[i] }
  }

  // Once it's kept, it's the latest, and can be replayed.
  spec is_lower = season.year == old @years.size
    and (season.score() < (replaces?.score else 0)
      or flags_won(season).total() < (replaces?.flag_count(season.year) else 0))
  claim if old @can_keep(season, replaces) and (even_if_lower or not is_lower) {
    @years.size == season.year
      and @years.last() == outcome_of(season, rival)
      and @can_keep(season, @years.last())
  } else {
    identical(self, old self)
  }

  if not @can_keep(season, replaces) { return }
  if @outdoes(season, replaces) and not even_if_lower { return }
  @years.truncate(season.year - 1)
  @years.push(outcome_of(season, rival))
}

test "a season that doesn't fit the saved years changes nothing" {
  var history = History {}
  for (year, days) in [(1, 0), (2, 0), (2, 1), (1, 1), (4, 1)] {
    // A season scores 0 before its first day, and 100 after it.
    var season = Season(year, full_vigor)
    for _ in 0..days { season.pass_day() }
    history.keep(season, season, history.years.get(year - 1))
  }

  expect history.years.map(outcome => outcome.score) == [0, 100]
}

test "a meadow that's worn out in one year takes four years of rest to recover" {
  var history = History {}, vigors_at_home = List<Int>()
  for year in 1..=6 {
    var season = history.next_season()
    vigors_at_home.push(season.mountain.meadow(:home).vigor)
    if year > 1 { season.move_on() }
    while not season.is_over() { season.pass_day() }
    history.keep(season, season, none)
  }

  expect vigors_at_home == [100, 40, 55, 70, 85, 100]
}

test "a replay that ties replaces the earlier result, and one that's a point lower doesn't" {
  var season = Season(1, full_vigor)
  while not season.is_over() { season.pass_day() }
  for (score, vigor_at_home) in [(24, 40), (25, 40), (26, 100)] {
    earlier = Outcome { score, rival_score: 82, vigors: full_vigor }
    var history = History { years: [earlier] }
    history.keep(season, season, earlier)
    expect (history.years[0].score, history.years[0].vigors[0]) == (max(25, score), vigor_at_home)
  }
}
