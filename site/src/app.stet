// The page's parts, and its claims about saving. app.css has the layouts.
import widgets/dialog
import widgets/toasts

import ./chart/chart { Chart }
import ./game
import ./help { Help, Welcome }
import ./keys
import ./panel/clock_controls { ClockControls }
import ./panel/fallen_behind { FallenBehind }
import ./panel/goal { Goal }
import ./panel/panel { Panel }
import ./panel/past_springs { PastSprings }
import ./panel/report { Report }
import ./saving/finished_years
import ./saving/in_progress
import ./saving/other_tabs
import ./saving/saving
import ./scene/scene { Scene }

// The saved springs are forgotten only after the player has said yes.
claim before game.start_over() { dialog.confirm returned true }

// When a tab may write. Start over needn't look for another tab's play. Every other write is made
// by a function that claims to have just looked, and found none.
claim never uses Storage.set except [game.start_over, saving.save_play, saving.save_opening]

// What does the writing. Only Start over, keeping a result and repeating a failed save reach the
// finished years, so the daily save of the spring and its mark can't harm them.
claim never uses Storage.set except [
  game.start_over,
  finished_years.keep,
  finished_years.repeat_failed_save,
  in_progress.save,
  other_tabs.leave_behind,
]

// The welcome or the report may have scrolled the controls and the picture away. That's put right
// in app.css's stacked layout, and on a touch screen in any layout.
task scroll_to_top {
  run while game.has_begun and not game.season.is_over()

  if Window.matches_media("(width < 900px), (pointer: coarse)") { Window.scroll("html", 0, 0) }
}

view Page() {
  <main class="light" on.keydown={keys.press(event)}>
    <header>
      <h1>"Following the Grass Uphill"</h1>
      <Goal/>
      <div class="row controls"><ClockControls/><Help/></div>
    </header>
    <div class="stage">
      <Scene/>
      if not game.has_begun { <Welcome/> }
    </div>
    <div class="panel">
      if other_tabs.is_behind { <FallenBehind/> }
      if game.season.is_over() { <Report/> } else { <Panel/> }
      <PastSprings/>
    </div>
    <Chart/>
    <dialog.ConfirmDialog/>
    <toasts.ToastList/>
  </main>
}
