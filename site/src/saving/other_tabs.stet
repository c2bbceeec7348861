// Tells whether another tab has played. It goes by what's stored, since a tab that's frozen, or
// waiting for the Back button, isn't told of other tabs' saves.
import page

import ../rules/playthrough { Bookmark }
import ./finished_years
import ./in_progress

// All play stores a new mark, so it shows even if it leaves the same save, as a day and a step back
// do. The saves are compared too, for a tab that found no room for its mark or has an older page.
const mark_key = "played"

data Saves { mark: Text?, years: Text?, spring: Bookmark? }

var seen = stored()

fn stored() -> Saves {
  Saves {
    mark: Storage.get(:local, mark_key),
    years: finished_years.stored_text(),
    spring: in_progress.bookmark(),
  }
}

pub fn have_played() -> Bool {
  now = stored()
  if now.mark != @seen.mark or now.years != @seen.years { return true }

  // A spring with no steps has only been opened.
  now.spring != @seen.spring and now.spring is some(spring) and not spring.steps.is_empty()
}

// Notes that this tab has seen all that's stored now.
pub fn catch_up() { @seen = stored() }

pub fn leave_behind() {
  _ = Storage.set(:local, mark_key, page.uuid())
  catch_up()
}
