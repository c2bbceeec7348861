// Which spring a tab opens on, and what it saves as that's played.
import widgets/toasts

import ../rules/playthrough { Bookmark, Playthrough }
import ../rules/season { Season }
import ./finished_years
import ./in_progress
import ./other_tabs

fn saved_spring() -> Playthrough? {
  found = Playthrough.at(try in_progress.bookmark())
  if found.follows(finished_years.history) { found } else { none }
}

pub fn next_spring() -> Playthrough {
  next = finished_years.history.next_season()
  Playthrough(next.year, next.mountain.vigors(), none)
}

pub fn spring_on_opening() -> Playthrough { saved_spring() else next_spring() }

task tell_of_losses {
  var losses = List<Text>()
  if finished_years.is_damaged() {
    losses.push("Your springs from year {finished_years.all.size + 1} on couldn't be read.")
  }

  if in_progress.is_unreadable {
    losses.push("Your spring in progress couldn't be read.")
  } else if in_progress.bookmark() is not none and saved_spring() is none {
    losses.push("Your spring in progress was dropped, as it doesn't follow from the years kept.")
  }

  if not losses.is_empty() { toasts.show(losses.join(" "), kind: :warning, duration: 0s) }
}

// Saves a spring that has just been played, and its result if it's over.
pub fn save_play(spring: Playthrough, rival: Season, even_if_lower: Bool = false) {
  claim before Storage.set { last other_tabs.have_played() returned false }

  if other_tabs.have_played() { return other_tabs.fall_behind() }
  if spring.season.is_over() {
    finished_years.keep(spring.season, rival, spring.bookmark.replaces, even_if_lower)
  }

  save_bookmark(spring.bookmark)
  other_tabs.leave_behind()
}

// Opening a spring isn't play, so it leaves no other tab behind.
pub fn save_opening(spring: Playthrough) {
  claim before Storage.set { last other_tabs.have_played() returned false }

  if other_tabs.have_played() { return other_tabs.fall_behind() }
  save_bookmark(spring.bookmark)
  other_tabs.catch_up()
}

// Saves a new game over whatever any tab has played, and returns its first spring.
pub fn start_over() -> Playthrough {
  finished_years.forget()
  first = next_spring()
  save_bookmark(first.bookmark)
  other_tabs.leave_behind()
  first
}

// Catches up with the other tabs, and returns the spring that a reload would bring.
pub fn take_up() -> Playthrough {
  other_tabs.catch_up()
  finished_years.read_again()
  spring_on_opening()
}

// A spring can't be brought back without the years before it, which may have found no room.
fn save_bookmark(bookmark: Bookmark) {
  finished_years.repeat_failed_save()
  in_progress.save(bookmark)
}
