// The state of the game.
import storage
import widgets/toasts

import ./clock
import ./rules/flags { ends_six, first_of_six }
import ./rules/grandmother
import ./rules/playthrough { Playthrough, Step }
import ./saving/finished_years
import ./saving/in_progress
import ./saving/other_tabs

pub live past_years = finished_years.history.years

// Whether another tab has played since this one last opened, took up or saved its spring.
pub var is_behind = false
live listener = storage.watch("", on.outside_change: _ = is_up_to_date())

var spring = spring_on_opening()
pub live season = @spring.season
pub live has_begun = @spring.has_begun()
pub live can_step_back = @spring.can_step_back()

pub live can_start_over =
  @is_behind or not @past_years.is_empty() or not @spring.bookmark.steps.is_empty()

live replaced = @spring.bookmark.replaces
pub var rival = grandmother.herd_for(@season.year, @season.mountain.vigors())

// The flags that stand in the six that this season belongs to, and Grandmother's to beat. Hers take
// six seasons to work out, so they follow `six`, which doesn't change from day to day.
live six = first_of_six(@season.year)
pub live tally = finished_years.history.tally(@six)
pub live record = grandmother.record(@six)

// Whether this season's report ends a six that has a reckoning.
pub live is_reckoning = @season.is_over() and ends_six(@season.year) and @tally.has_reckoning()

// Whether this season is over, and is the result that's saved for its year.
pub live is_recorded =
  @season.is_over() and (@past_years.get(@season.year - 1)?.is_of(@season, @rival) else false)

// After a replay with a lower score or fewer flags, the earlier result, which stands unless the
// player says not.
pub live better_result = if @season.is_over()
    and not @is_behind
    and finished_years.history.outdoes(@season, @replaced) {
  @replaced
} else {
  none
}

live is_walking = @season.herd.stage is :walking(_)
live timekeeper = clock.timekeeper(@is_walking, on.day_over: next_day())

fn saved_spring() -> Playthrough? {
  found = Playthrough.at(try in_progress.bookmark())
  if found.follows(finished_years.history) { found } else { none }
}

fn next_spring() -> Playthrough { Playthrough(finished_years.history.next_season(), none) }

fn spring_on_opening() -> Playthrough { saved_spring() else next_spring() }

task tell_of_losses {
  var losses = List<Text>()
  if finished_years.is_damaged() {
    losses.push("Your springs from year {@past_years.size + 1} on couldn't be read.")
  }

  if in_progress.is_unreadable {
    losses.push("Your spring in progress couldn't be read.")
  } else if in_progress.bookmark() is not none and saved_spring() is none {
    losses.push("Your spring in progress was dropped, as it doesn't follow from the years kept.")
  }

  if not losses.is_empty() { toasts.show(losses.join(" "), kind: :warning, duration: 0s) }
}

// Looks for another tab's play. A tab that has fallen behind pauses, and shows the stored years.
fn is_up_to_date() -> Bool {
  if not @is_behind {
    if not other_tabs.have_played() { return true }
    @is_behind = true
    clock.pause()
  }

  finished_years.read_again()
  false
}

// Every step is saved as it's taken, unless this tab has fallen behind.
fn play(step: Step) {
  claim before Storage.set { last is_up_to_date() returned true }

  @spring.play(step)
  if not is_up_to_date() { return }
  if @season.is_over() { finished_years.keep(@season, @rival, @replaced) }
  save_play()
}

fn save_play() {
  save_spring()
  other_tabs.leave_behind()
}

fn save_spring() {
  // A spring can't be brought back without the years before it, which may have found no room.
  finished_years.repeat_failed_save()
  in_progress.save(@spring.bookmark)
}

pub fn move_or_stay() {
  if @season.is_over() or @is_walking or @season.herd.camp == :sky { return }
  play(:move_or_stay)

  // A walk takes the whole of its first day, however late the order came.
  if @is_walking { clock.begin_day() }
}

pub fn toggle_playing() {
  if clock.is_playing or @season.is_over() { return clock.pause() }
  clock.start()
  play(:start_clock)
}

pub fn next_day() {
  if @season.is_over() { return }
  clock.begin_day()
  play(:next_day)
  if @season.is_over() { clock.pause() }
}

pub fn step_back() {
  claim before Storage.set { last is_up_to_date() returned true }

  if not @can_step_back { return }
  @spring.step_back(finished_years.history)
  clock.pause()
  clock.begin_day()
  if is_up_to_date() { save_play() }
}

pub fn keep_lower_replay() {
  claim before Storage.set { last is_up_to_date() returned true }

  if not is_up_to_date() { return }
  finished_years.keep(@season, @rival, @replaced, even_if_lower: true)
  save_play()
}

// If another tab has gone on to that year, this one takes it up from there.
pub fn start_next_year() {
  if not is_up_to_date() and spring_on_opening().season.year > @past_years.size { return take_up() }
  open(next_spring())
}

pub fn replay() {
  open(Playthrough(@season, @past_years.get(@season.year - 1)))
}

// Opening a spring isn't play, so it leaves no other tab behind.
fn open(take next: Playthrough) {
  claim before Storage.set { last is_up_to_date() returned true }

  show(next)
  if not is_up_to_date() { return }
  save_spring()
  other_tabs.catch_up()
}

// Brings back what a reload would.
pub fn take_up() {
  other_tabs.catch_up()
  @is_behind = false
  finished_years.read_again()
  show(spring_on_opening())
}

pub fn start_over() {
  @is_behind = false
  finished_years.forget()
  show(next_spring())
  save_play()
}

fn show(take next: Playthrough) {
  @rival = grandmother.herd_for(next.bookmark.year, next.bookmark.vigors)
  @spring = next
  clock.pause()
  clock.begin_day()
}
