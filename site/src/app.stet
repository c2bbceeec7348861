// The page's layout.
import ./game
import ./scene/scene { Scene }
import ./words

view Page() {
  <main class="light">
    <header>
      <h1>"Following the Grass Uphill"</h1>
      <p class="date">{words.date(game.season.day())}</p>
      <button on.click={game.toggle_playing()}>
        if game.is_playing { "Pause" } else { "Play" }
      </button>
      <button on.click={game.next_day()}>"Next day"</button>
    </header>
    <div class="stage"><Scene/></div>
  </main>
}
