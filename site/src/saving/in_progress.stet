// Saves the one spring in progress. It's written every day, so it has a slot of its own, in a file
// that can't reach the finished years.
import json
import storage

import ../rules/playthrough { Bookmark }

const spring_key = "spring"

live slot = storage.slot<Bookmark?>(spring_key, none)
pub live is_unreadable = @slot.is_unreadable

// This doesn't ask the slot, which stops following what's stored once a save has failed.
pub fn bookmark() -> Bookmark? {
  json.try_decode<Bookmark>(try Storage.get(:local, spring_key))
}

pub fn save(take spring: Bookmark) { @slot.set(spring) }
