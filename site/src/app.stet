// The page's layout.
import ./chart/chart { Chart }
import ./panel/clock { ClockControls }
import ./panel/panel { Panel }
import ./scene/scene { Scene }

view Page() {
  <main class="light">
    <header>
      <h1>"Following the Grass Uphill"</h1>
      <ClockControls/>
    </header>
    <div class="stage"><Scene/></div>
    <div class="panel">
      <Panel/>
    </div>
    <Chart/>
  </main>
}
