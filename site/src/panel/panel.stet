// The cards beside the picture, with all that's needed to choose a day to move.
import ../game
import ../rules/route { leg_from }
import ./calves { Calves }
import ./meadow_card { MeadowCard }
import ./orders { Orders }
import ./outlook { Outlook }

pub view Panel() {
  live herd = game.season.herd
  live mountain = game.season.mountain

  <Orders/>
  <div class="sheet meadows">
    <MeadowCard
      class="here"
      heading={if @herd.stage is :walking(_) { "Behind you" } else { "This camp" }}
      camp={@herd.camp}
      meadow={@mountain.meadow(@herd.camp)}
    />
    if leg_from(@herd.camp) is some(leg) {
      <MeadowCard class="next" heading="Next camp" camp={leg.to} meadow={@mountain.meadow(leg.to)}/>
    }
    <p class="appetite">
      "The herd needs {@herd.appetite(game.season.day()).with_commas()} mouthfuls a day."
    </p>
    if game.season.will_overgraze() {
      <p class="warning">"Today's meal will overgraze {@herd.camp.title}."</p>
    }
  </div>
  <Outlook/>
  <Calves/>
}
