// The notice in a tab that has fallen behind another, and its way to catch up.
import ../game

pub view FallenBehind() {
  <section class="sheet fallen-behind">
    <p role="alert">
      "This tab has fallen behind. Another tab has changed your springs, so this one can't be kept."
    </p>
    <button on.click={game.take_up()}>"Take up the saved spring"</button>
  </section>
}
