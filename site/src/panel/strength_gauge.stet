// A calf's strength against the mark, for the calves' card and the report.
import ../game
import ../rules/herd { Calf }
import ../rules/strength { milk_of, strong_mark }

pub view StrengthGauge(calf: Calf) {
  milk = milk_of(calf, game.season.diary)
  state = milk.state()

  <div class="strength is-{state.name}">
    <div class="track" style.--mark="{strong_mark}%">
      <div style.width="{milk.strength()}%"></div>
    </div>
    <div>
      <strong>"{milk.strength()}"</strong>
      "/{strong_mark} "
      <strong class="state">{state.name}</strong>
    </div>
    if state is :growing(needs) { <div class="needs">"needs {needs} a day"</div> }
  </div>
}
