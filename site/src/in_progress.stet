// Saves the one spring in progress. It's written every day, so it has a slot of its own, in a file
// that can't reach the finished years.
import storage

import ./rules/playthrough { Bookmark }

live slot = storage.slot<Bookmark?>("spring", none)
pub live bookmark = @slot.value
pub live is_unreadable = @slot.is_unreadable

pub fn read_again() { @slot.read_again() }

pub fn save(spring: Bookmark?) { @slot.set(spring) }
