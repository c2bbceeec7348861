// The keyboard's shortcuts.
import widgets/shortcuts { Command }

import ./clock
import ./game

pub type Shortcut = move | play | step_back | next_day | fast

pub live commands = [
  Command { id: Shortcut.move, label: "Move the herd, or call it back", keys: "m" },
  Command { id: Shortcut.play, label: "Play or pause", keys: "p" },
  Command { id: Shortcut.step_back, label: "Step back", keys: "b" },
  Command { id: Shortcut.next_day, label: "Next day", keys: "n" },
  Command { id: Shortcut.fast, label: "Fast or slow", keys: "f" },
]

var listener = shortcuts.Listener()

pub fn press(event: KeyEvent) {
  shortcut = @listener.press(event, @commands) else return

  // Holding M mustn't send the herd up the whole mountain.
  if event.repeat and shortcut is not :step_back | :next_day { return }
  match shortcut {
    :move => game.move_or_stay()
    :play => game.toggle_playing()
    :step_back => game.step_back()
    :next_day => game.next_day()
    :fast => clock.toggle_fast()
  }
}
