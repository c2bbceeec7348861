// The page's layout.
import widgets/dialog

import ./chart/chart { Chart }
import ./game
import ./panel/clock { ClockControls }
import ./panel/panel { Panel }
import ./panel/past_springs { PastSprings }
import ./panel/report { Report }
import ./scene/scene { Scene }

view Page() {
  <main class="light">
    <header>
      <h1>"Following the Grass Uphill"</h1>
      <ClockControls/>
    </header>
    <div class="stage"><Scene/></div>
    <div class="panel">
      if game.season.is_over() { <Report/> } else { <Panel/> }
      <PastSprings/>
    </div>
    <Chart/>
    <dialog.ConfirmDialog/>
  </main>
}
