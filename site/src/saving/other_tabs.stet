// Whether this tab has fallen behind another. It goes by what's stored, since a tab that's frozen,
// or waiting for the Back button, isn't told of other tabs' saves.
import page
import storage

import ../clock
import ../rules/playthrough { Bookmark }
import ./finished_years
import ./in_progress

// All play stores a new mark, so it shows even if it leaves the same save, as a day and a step back
// do. The saves are compared too, for a tab that found no room for its mark or has an older page.
const mark_key = "played"

data Saves { mark: Text?, years: Text?, spring: Bookmark? }

var seen = stored()

// Whether this tab has found that another has played. It stays behind until it catches up.
pub var is_behind = false
live listener = storage.watch("", on.outside_change: if have_played() { fall_behind() })

fn stored() -> Saves {
  Saves {
    mark: Storage.get(:local, mark_key),
    years: finished_years.stored_text(),
    spring: in_progress.bookmark(),
  }
}

// Whether another tab has played since this one last opened, took up or saved its spring.
pub fn have_played() -> Bool {
  if @is_behind { return true }
  now = stored()
  if now.mark != @seen.mark or now.years != @seen.years { return true }

  // A spring with no steps has only been opened.
  now.spring != @seen.spring and now.spring is some(spring) and not spring.steps.is_empty()
}

// Shows the years as they're stored now. It pauses only the first time, since a tab that's behind
// can still be played.
pub fn fall_behind() {
  if not @is_behind { clock.pause() }
  @is_behind = true
  finished_years.read_again()
}

// Notes that this tab has seen all that's stored now.
pub fn catch_up() {
  @seen = stored()
  @is_behind = false
}

// Marks what this tab has saved as play, which puts every other tab behind.
pub fn leave_behind() {
  _ = Storage.set(:local, mark_key, page.uuid())
  catch_up()
}
