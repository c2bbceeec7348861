// The state of the game.
import ./clock
import ./rules/flags { ends_six, first_of_six }
import ./rules/grandmother
import ./rules/playthrough { Playthrough, Step }
import ./saving/finished_years
import ./saving/other_tabs
import ./saving/saving

pub live past_years = finished_years.history.years

var spring = saving.spring_on_opening()
pub live season = @spring.season
pub live has_begun = @spring.has_begun()
pub live can_step_back = @spring.can_step_back()

pub live can_start_over =
  other_tabs.is_behind or not @past_years.is_empty() or not @spring.bookmark.steps.is_empty()

live replaced = @spring.bookmark.replaces
pub var rival = grandmother.herd_for(@season.year, @season.mountain.vigors())

// The flags that stand in the six that this season belongs to, and Grandmother's to beat. Hers take
// six seasons to work out, so they follow `six`, which doesn't change from day to day.
live six = first_of_six(@season.year)
pub live tally = finished_years.history.tally(@six)
pub live record = grandmother.record(@six)

// Whether this season's report ends a six that has a reckoning.
pub live is_reckoning = @season.is_over() and ends_six(@season.year) and @tally.has_reckoning()

// Whether this season is over, and is the result that's saved for its year.
pub live is_recorded =
  @season.is_over() and (@past_years.get(@season.year - 1)?.is_of(@season, @rival) else false)

// After a replay with a lower score or fewer flags, the earlier result, which stands unless the
// player says not.
pub live better_result = if @season.is_over()
    and not other_tabs.is_behind
    and finished_years.history.outdoes(@season, @replaced) {
  @replaced
} else {
  none
}

live is_walking = @season.herd.stage is :walking(_)
live timekeeper = clock.timekeeper(@is_walking, on.day_over: next_day())

// Every step is saved as it's taken, unless this tab has fallen behind.
fn play(step: Step) {
  @spring.play(step)
  saving.save_play(@spring, @rival)
}

pub fn move_or_stay() {
  if @season.is_over() or @is_walking or @season.herd.camp == :sky { return }
  play(:move_or_stay)

  // A walk takes the whole of its first day, however late the order came.
  if @is_walking { clock.begin_day() }
}

pub fn toggle_playing() {
  if clock.is_playing or @season.is_over() { return clock.pause() }
  clock.start()
  play(:start_clock)
}

pub fn next_day() {
  if @season.is_over() { return }
  clock.begin_day()
  play(:next_day)
  if @season.is_over() { clock.pause() }
}

pub fn step_back() {
  if not @can_step_back { return }
  @spring.step_back(finished_years.history)
  clock.pause()
  clock.begin_day()
  saving.save_play(@spring, @rival)
}

pub fn keep_lower_replay() { saving.save_play(@spring, @rival, even_if_lower: true) }

pub fn start_next_year() {
  if other_tabs.have_played() {
    other_tabs.fall_behind()

    // If another tab has gone on to that year, this one takes it up from there.
    if saving.spring_on_opening().season.year > @past_years.size { return take_up() }
  }

  open(saving.next_spring())
}

pub fn replay() {
  open(Playthrough(@season, @past_years.get(@season.year - 1)))
}

pub fn take_up() { show(saving.take_up()) }

pub fn start_over() { show(saving.start_over()) }

fn open(take next: Playthrough) {
  show(next)
  saving.save_opening(@spring)
}

fn show(take next: Playthrough) {
  @rival = grandmother.herd_for(next.bookmark.year, next.bookmark.vigors)
  @spring = next
  clock.pause()
  clock.begin_day()
}
