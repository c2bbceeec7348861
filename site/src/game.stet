// The spring that's being played, and all that the player can do with it.
import ./clock
import ./rules/grandmother
import ./rules/playthrough { Playthrough, Step }
import ./saving/finished_years
import ./saving/other_tabs
import ./saving/saving

var spring = saving.spring_on_opening()
pub live season = @spring.season
pub live has_begun = @spring.has_begun()
pub live can_step_back = @spring.can_step_back()

pub live can_start_over =
  other_tabs.is_behind or not finished_years.all.is_empty() or not @spring.bookmark.steps.is_empty()

// In a replay, the result that this spring is to take the place of.
pub live replaces = @spring.bookmark.replaces

// Grandmother's season, in this spring and on these meadows.
pub var rival = grandmother.herd_for(@season.year, @season.mountain.vigors())

live is_walking = @season.herd.stage is :walking(_)
live timekeeper = clock.timekeeper(@is_walking, on.day_over: next_day())

// Every step is saved as it's taken, unless this tab has fallen behind.
fn play(step: Step) {
  @spring.play(step)
  saving.save_play(@spring, @rival)
}

pub fn move_or_stay() {
  if @season.is_over() or @is_walking or @season.herd.camp.is_highest() { return }
  play(:move_or_stay)

  // A walk takes the whole of its first day, however late the order came.
  if @is_walking { clock.begin_day() }
}

pub fn toggle_playing() {
  if clock.is_playing or @season.is_over() { return clock.pause() }
  clock.start()
  play(:start_clock)
}

pub fn next_day() {
  if @season.is_over() { return }
  clock.begin_day()
  play(:next_day)
  if @season.is_over() { clock.pause() }
}

pub fn step_back() {
  if not @can_step_back { return }
  @spring.step_back(finished_years.history)
  clock.pause()
  clock.begin_day()
  saving.save_play(@spring, @rival)
}

pub fn keep_lower_replay() { saving.save_play(@spring, @rival, even_if_lower: true) }

pub fn start_next_year() {
  if other_tabs.have_played() {
    other_tabs.fall_behind()

    // If another tab has gone on to that year, this one takes it up from there.
    if saving.spring_on_opening().season.year > finished_years.all.size { return take_up() }
  }

  open(saving.next_spring())
}

pub fn replay() {
  open(Playthrough(@season.year, @spring.bookmark.vigors, finished_years.all.get(@season.year - 1)))
}

pub fn take_up() { show(saving.take_up()) }

pub fn start_over() { show(saving.start_over()) }

fn open(take next: Playthrough) {
  show(next)
  saving.save_opening(@spring)
}

fn show(take next: Playthrough) {
  @rival = grandmother.herd_for(next.bookmark.year, next.bookmark.vigors)
  @spring = next
  clock.pause()
  clock.begin_day()
}
