// The state of the game, and the clock that drives it.
import storage
import widgets/toasts

import ./in_progress
import ./rules/flags { ends_six, first_of_six }
import ./rules/grandmother
import ./rules/history { History, read_save }
import ./rules/playthrough { Playthrough, Step }

const years_key = "springs"

live saved = storage.slot(years_key, History(), from_text: readable_years)
pub live history = @saved.value
pub live past_years = @history.years

var spring = saved_spring() else next_spring()
pub live season = @spring.season
pub live has_begun = @spring.has_begun()
pub live can_step_back = @spring.can_step_back()
pub live can_start_over = not @past_years.is_empty() or not @spring.bookmark.steps.is_empty()
live replaced = @spring.bookmark.replaces
pub var rival = grandmother.herd_for(@season.year, @season.mountain.vigors())

// The flags that stand in the six that this season belongs to, and Grandmother's to beat. Hers take
// six seasons to work out, so they follow `six`, which doesn't change from day to day.
live six = first_of_six(@season.year)
pub live tally = @saved.value.tally(@six)
pub live record = grandmother.record(@six)

// Whether this season's report ends a six that has a reckoning.
pub live is_reckoning = @season.is_over() and ends_six(@season.year) and @tally.has_reckoning()

pub var is_playing = false
pub var is_fast = false

// How much of today has gone, from 0 to 1. The rules know only whole days.
pub var time_of_day = 0.0

// Whether this season is over, and is the result that's saved for its year.
pub live is_recorded =
  @season.is_over() and (@past_years.get(@season.year - 1)?.is_of(@season, @rival) else false)

// After a replay with a lower score or fewer flags, the earlier result, which stands unless the
// player says not.
pub live better_result = if @season.is_over() and @saved.value.outdoes(@season, @replaced) {
  @replaced
} else {
  none
}

// Whether this season has been saved, or still can be. Another tab may have played on or started
// over.
pub live is_kept = if @season.is_over() {
  @is_recorded or @better_result is not none
} else {
  @saved.value.can_keep(@season, @replaced)
}

// Days on the trail are drawn out, so that there's time to watch the climb.
live seconds_a_day =
  (if @season.herd.stage is :walking(_) { 3.0 } else { 1.5 }) / (if @is_fast { 3.0 } else { 1.0 })

fn readable_years(text: Str) -> History? { read_save(text).history }

fn saved_spring() -> Playthrough? {
  found = Playthrough.at(try in_progress.bookmark)
  if found.follows(@saved.value) { found } else { none }
}

fn spring_under_way() -> Playthrough? {
  found = try saved_spring()
  if found.is_under_way() { found } else { none }
}

fn next_spring() -> Playthrough { Playthrough(@saved.value.next_season(), none) }

task tell_of_losses {
  var losses = List<Text>()
  if Storage.get(:local, years_key) is some(text) and not read_save(text).is_whole {
    losses.push("Your springs from year {@past_years.size + 1} on couldn't be read.")
  }

  if in_progress.is_unreadable {
    losses.push("Your spring in progress couldn't be read.")
  } else if in_progress.bookmark is not none and saved_spring() is none {
    losses.push("Your spring in progress was dropped, as it doesn't follow from the years kept.")
  }

  if not losses.is_empty() { toasts.show(losses.join(" "), kind: :warning, duration: 0s) }
}

// A tab that the browser has frozen may not have heard what the others have saved.
fn catch_up() {
  @saved.read_again()
  in_progress.read_again()
}

// Every step is saved as it's taken, unless this tab has fallen behind.
fn play(step: Step) {
  catch_up()
  was_kept = @is_kept
  @spring.play(step)
  if not was_kept { return }
  if @season.is_over() { finish() }
  save_spring()
}

fn save_spring() {
  if not @is_kept { return }
  if @saved.has_failed { save_years_again() }
  in_progress.save(@spring.bookmark)
}

// A spring can't be brought back without the years before it, which may have found no room.
fn save_years_again() {
  @saved.change(_ => {})
}

pub fn move_or_stay() {
  if @season.is_over() or @season.herd.stage is :walking(_) { return }
  play(:move_or_stay)

  // A walk takes the whole of its first day, however late the order came.
  if @season.herd.stage is :walking(_) { @time_of_day = 0.0 }
}

pub fn pause() { @is_playing = false }

pub fn toggle_fast() { @is_fast = not @is_fast }

pub fn toggle_playing() {
  @is_playing = not @is_playing and not @season.is_over()
  if @is_playing { play(:start_clock) }
}

pub fn next_day() {
  if @season.is_over() { return }
  @time_of_day = 0.0
  play(:next_day)
  if @season.is_over() { @is_playing = false }
}

pub fn step_back() {
  if not @can_step_back { return }
  catch_up()
  @spring.step_back(@saved.value)
  @is_playing = false
  @time_of_day = 0.0
  save_spring()
}

fn finish() {
  (played, hers, replaces) = (@season, @rival, @replaced)
  @saved.change(it => it.record(played, hers, replaces))
}

pub fn keep_lower_replay() {
  (played, hers, replaces) = (@season, @rival, @replaced)
  @saved.change(it => it.record(played, hers, replaces, even_if_lower: true))
  save_spring()
}

// If another tab is partway through that year, this one takes it up from there.
pub fn start_next_year() {
  catch_up()
  if spring_under_way() is some(other) and other.season.year > @past_years.size {
    return begin(other)
  }

  begin(next_spring())
}

pub fn replay() {
  catch_up()
  begin(Playthrough(@season, @past_years.get(@season.year - 1)))
}

pub fn start_over() {
  @saved.set(History())
  in_progress.save(none)
  begin(next_spring())
}

fn begin(take next: Playthrough) {
  @rival = grandmother.herd_for(next.bookmark.year, next.bookmark.vigors)
  @spring = next
  @is_playing = false
  @time_of_day = 0.0

  // Until it's played, it doesn't take the place of one that has been.
  if spring_under_way() is none { save_spring() }
}

task keep_time {
  run while @is_playing

  var last_frame = await Window.next_frame()
  loop {
    now = await Window.next_frame()

    // A hidden tab gets no frames, and the season shouldn't run on without the player.
    seconds = min(now - last_frame, 250.0) / 1000.0
    last_frame = now
    @time_of_day += seconds / @seconds_a_day
    if @time_of_day >= 1.0 { next_day() }
  }
}
