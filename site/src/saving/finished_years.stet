// The years that have been finished, and their save.
import storage

import ../rules/history { History, Outcome, read_save }
import ../rules/season { Season }

const years_key = "springs"

// The slot only saves. Once a save has failed, it would hide what other tabs have stored.
live slot = storage.slot(years_key, History(), from_text: readable_years)
pub var history = stored_history()
pub live all = @history.years

fn readable_years(text: Str) -> History? { read_save(text).history }

fn stored_history() -> History { read_save(stored_text() else "").history }

pub fn stored_text() -> Text? { Storage.get(:local, years_key) }

pub fn is_damaged() -> Bool { stored_text() is some(text) and not read_save(text).is_whole }

pub fn read_again() { @history = stored_history() }

// Keeps a finished season's result if the rule for replays allows, and saves the years.
pub fn keep(season: Season, rival: Season, replaces: Outcome?, even_if_lower: Bool) {
  @history.keep(season, rival, replaces, even_if_lower: even_if_lower)
  @slot.set(@history)
}

pub fn forget() {
  @history = History()
  @slot.set(@history)
}

pub fn repeat_failed_save() {
  if @slot.has_failed { @slot.set(@history) }
}
