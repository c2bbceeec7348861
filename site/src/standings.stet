// How the player stands: the figures that follow from the season and the finished years.
import ./game
import ./rules/flags { ends_six, first_of_six }
import ./rules/grandmother
import ./saving/finished_years
import ./saving/other_tabs

// The flags that stand in the six that this season belongs to, and Grandmother's to beat. Hers take
// six seasons to work out, so they follow `six`, which doesn't change from day to day.
live six = first_of_six(game.season.year)
pub live tally = finished_years.history.tally(@six)
pub live record = grandmother.record(@six)

// Whether this season's report ends a six that has a reckoning.
pub live is_reckoning =
  game.season.is_over() and ends_six(game.season.year) and @tally.has_reckoning()

// Whether this season is over, and is the result that's saved for its year.
pub live is_kept = finished_years.history.result_of(game.season, game.rival) is not none

// After a replay with a lower score or fewer flags, the earlier result, which stands unless the
// player says not.
pub live earlier_result = if game.season.is_over()
    and not other_tabs.is_behind
    and finished_years.history.outdoes(game.season, game.replaces) {
  game.replaces
} else {
  none
}
