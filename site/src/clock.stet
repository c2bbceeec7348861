// The clock, which turns real time into the season's days.

pub var is_playing = false
pub var is_fast = false

// How much of today has gone, from 0 to 1. The rules know only whole days.
pub var time_of_day = 0.0

pub fn start() { @is_playing = true }

pub fn pause() { @is_playing = false }

pub fn toggle_fast() { @is_fast = not @is_fast }

pub fn begin_day() { @time_of_day = 0.0 }

// Runs the clock while it's playing, and says when each day has run out.
pub helper timekeeper(is_walking: Bool, on.day_over) {
  // Days on the trail are drawn out, so that there's time to watch the climb.
  live seconds_a_day = (if is_walking { 3.0 } else { 1.5 }) / (if @is_fast { 3.0 } else { 1.0 })

  task keep_time {
    run while @is_playing

    var last_frame = await Window.next_frame()
    loop {
      now = await Window.next_frame()

      // A hidden tab gets no frames, and the season shouldn't run on without the player.
      seconds = min(now - last_frame, 250.0) / 1000.0
      last_frame = now
      @time_of_day += seconds / @seconds_a_day
      if @time_of_day >= 1.0 { on.day_over() }
    }
  }
}
