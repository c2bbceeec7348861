// The state of the game, and the clock that drives it.
import storage
import widgets/toasts

import ./rules/grandmother
import ./rules/history { History, Outcome, outcome_of, read_save }
import ./rules/season { Season }

const years_key = "springs"

live saved = storage.slot(years_key, History(), from_text: readable_years)
pub live past_years = @saved.value.years

pub var season = @saved.value.next_season()
pub var rival = grandmother.herd_for(@season.year, @season.mountain.vigors())

// In a replay, the saved result that this season is to take the place of.
var replaced: Outcome? = none

pub var has_begun = false
pub var is_playing = false
pub var is_fast = false

// How much of today has gone, from 0 to 1. The rules know only whole days.
pub var time_of_day = 0.0

// Whether this season is over, and is the result that's saved for its year.
pub live is_recorded =
  @season.is_over() and @past_years.get(@season.year - 1) == outcome_of(@season, @rival)

// After a replay that scored lower, the earlier result, which stands unless the player says not.
pub live better_result =
  if @season.is_over() and @saved.value.outscores(@season, @replaced) { @replaced } else { none }

// Whether this season has been saved, or still can be. Another tab may have played on or started
// over.
pub live is_kept = if @season.is_over() {
  @is_recorded or @better_result is not none
} else {
  @saved.value.can_keep(@season, @replaced)
}

// Days on the trail are drawn out, so that there's time to watch the climb.
live seconds_a_day =
  (if @season.herd.stage is :walking(_) { 3.0 } else { 1.5 }) / (if @is_fast { 3.0 } else { 1.0 })

fn readable_years(text: Str) -> History? { read_save(text).history }

task tell_of_damage {
  text = Storage.get(:local, years_key) else return
  if read_save(text).is_whole { return }
  toasts.show(
    "Your springs from year {@past_years.size + 1} on couldn't be read.",
    kind: :warning,
    duration: 0s,
  )
}

pub fn move_or_stay() {
  if @season.herd.is_waiting() { return @season.stay() }
  if @season.herd.stage != :grazing { return }
  @season.move_on()

  // A walk takes the whole of its first day, however late the order came.
  if @season.herd.stage is :walking(_) { @time_of_day = 0.0 }
}

pub fn pause() { @is_playing = false }

pub fn toggle_fast() { @is_fast = not @is_fast }

pub fn toggle_playing() {
  @has_begun = true
  @is_playing = not @is_playing and not @season.is_over()
}

pub fn next_day() {
  if @season.is_over() { return }
  @has_begun = true
  @time_of_day = 0.0
  @season.pass_day()
  if @season.is_over() { finish() }
}

fn finish() {
  @is_playing = false
  (played, hers, replaces) = (@season, @rival, @replaced)
  @saved.change(it => it.record(played, hers, replaces))
}

pub fn keep_lower_replay() {
  (played, hers, replaces) = (@season, @rival, @replaced)
  @saved.change(it => it.record(played, hers, replaces, even_if_lower: true))
}

pub fn start_next_year() { begin(@saved.value.next_season()) }

pub fn replay() {
  begin(Season(@season.year, @season.mountain.vigors()))
  @replaced = @past_years.get(@season.year - 1)
}

pub fn start_over() {
  @saved.set(History())
  begin(History().next_season())
}

fn begin(take fresh: Season) {
  @rival = grandmother.herd_for(fresh.year, fresh.mountain.vigors())
  @season = fresh
  @replaced = none
  @has_begun = false
  @is_playing = false
  @time_of_day = 0.0
}

task keep_time {
  run while @is_playing

  var last_frame = await Window.next_frame()
  loop {
    now = await Window.next_frame()

    // A hidden tab gets no frames, and the season shouldn't run on without the player.
    seconds = min(now - last_frame, 250.0) / 1000.0
    last_frame = now
    @time_of_day += seconds / @seconds_a_day
    if @time_of_day >= 1.0 { next_day() }
  }
}
