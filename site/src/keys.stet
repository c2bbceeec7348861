// The keyboard's shortcuts.
import widgets/shortcuts { Command }

import ./game

pub type Shortcut = move | play | next_day | fast

pub live commands = [
  Command { id: Shortcut.move, label: "Move the herd, or call it back", keys: "m" },
  Command { id: Shortcut.play, label: "Play or pause", keys: "p" },
  Command { id: Shortcut.next_day, label: "Next day", keys: "n" },
  Command { id: Shortcut.fast, label: "Fast or slow", keys: "f" },
]

var listener = shortcuts.Listener()

pub fn press(event: KeyEvent) {
  shortcut = @listener.press(event, @commands) else return

  // Holding M mustn't send the herd up the whole mountain.
  if event.repeat and shortcut != :next_day { return }
  match shortcut {
    :move => game.move_or_stay()
    :play => game.toggle_playing()
    :next_day => game.next_day()
    :fast => game.toggle_fast()
  }
}
