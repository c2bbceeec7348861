// The page's layout.
import widgets/dialog
import widgets/toasts

import ./chart/chart { Chart }
import ./game
import ./help { Help, Welcome }
import ./keys
import ./panel/clock_controls { ClockControls }
import ./panel/goal { Goal }
import ./panel/panel { Panel }
import ./panel/past_springs { FallenBehind, PastSprings }
import ./panel/report { Report }
import ./saving/finished_years
import ./saving/in_progress
import ./saving/other_tabs
import ./scene/scene { Scene }

// The saved springs are forgotten only after the player has said yes.
claim before game.start_over() { dialog.confirm returned true }

// Nothing else saves but these four, which each claim that they've looked for another tab's play.
claim never uses Storage.set except [
  game.start_over,
  game.play,
  game.step_back,
  game.keep_lower_replay,
  game.open,
]

// Only Start over, a finished spring and the choice of a lower replay change the finished years.
// The last three here repeat a save that failed, save the spring in progress, and mark it as
// played.
claim never uses Storage.set except [
  game.start_over,
  finished_years.keep,
  finished_years.repeat_failed_save,
  in_progress.save,
  other_tabs.leave_behind,
]

// On a phone, the welcome or the report may have scrolled the controls and the picture away.
task show_the_season {
  run while game.has_begun and not game.season.is_over()

  if Window.matches_media("(width < 900px), (pointer: coarse)") { Window.scroll("html", 0, 0) }
}

view Page() {
  <main class="light" on.keydown={keys.press(event)}>
    <header>
      <h1>"Following the Grass Uphill"</h1>
      <Goal/>
      <div class="row controls"><ClockControls/><Help/></div>
    </header>
    <div class="stage">
      <Scene/>
      if not game.has_begun { <Welcome/> }
    </div>
    <div class="panel">
      if game.is_behind { <FallenBehind/> }
      if game.season.is_over() { <Report/> } else { <Panel/> }
      <PastSprings/>
    </div>
    <Chart/>
    <dialog.ConfirmDialog/>
    <toasts.ToastList/>
  </main>
}
