// The buttons that run, step and hurry the season.
import icons { Icon }

import ../clock
import ../game

pub view ClockControls() {
  live is_over = game.season.is_over()

  <button class="play" disabled={@is_over} on.click={game.toggle_playing()}>
    if clock.is_playing {
      <Icon name={icons.pause}/>"Pause"
    } else {
      <Icon name={icons.play}/>"Play"
    }
  </button>
  <button class="ghost" disabled={not game.can_step_back} on.click={game.step_back()}>
    <Icon name={icons.step_back}/>"Step back"
  </button>
  <button class="ghost" disabled={@is_over} on.click={game.next_day()}>
    <Icon name={icons.step_forward}/>"Next day"
  </button>
  <button class="ghost" aria-pressed={clock.is_fast} on.click={clock.toggle_fast()}>
    <Icon name={icons.fast_forward}/>"Fast"
  </button>
}
