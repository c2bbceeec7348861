// The one decision in the game: a button that moves the herd on, and a line on what it's doing.
import ../game
import ../rules/route { Leg, leg_from }
import ../rules/season { Season }
import ../words

fn status(season: Season) -> Text {
  herd = season.herd
  leg = leg_from(herd.camp) else return "This is the highest camp. The herd will summer here."
  match herd.stage {
    :grazing => grazing_status(season, leg)
    :waiting_for_calves => waiting_status(season, leg)
    :waiting_at_ford => "Waiting on half rations for the river to fall."
    :walking(start) => "On the trail, arriving on {words.date(start + leg.days)}."
  }
}

fn waiting_status(season: Season, leg: Leg) -> Text {
  floods = season.floods(leg)
  leaves = words.date(season.herd.ready_day(leg, season.day(), floods))
  at_ford = season.herd.first_day_at_ford(leg, season.day(), floods)
    else return "Waiting for the calves, who can go on {leaves}."
  "Waiting for the calves. Half rations start on {words.date(at_ford)}, and the herd leaves on {leaves}."
}

fn grazing_status(season: Season, leg: Leg) -> Text {
  here = season.mountain.meadow(season.herd.camp)
  next = season.mountain.meadow(leg.to)
  if here.age == 0 { return "You've outrun the thaw. There's nothing to eat yet." }
  if season.will_overgraze() { return "The herd is wearing this meadow out." }
  if next.richness() > here.richness() { return "The grass is better at {leg.to.title} now." }
  if next.growth() == :sprouting { return "{leg.to.title} is turning green." }
  "The herd is grazing at {season.herd.camp.title}."
}

pub view Orders() {
  live herd = game.season.herd
  live is_walking = @herd.stage is :walking(_)

  <div class="orders">
    <p role="status">{status(game.season)}</p>
    if leg_from(@herd.camp) is some(leg) {
      // It isn't `disabled` on the trail, since that would take the keyboard's focus from it.
      <button
        class.primary={game.has_begun and not @herd.is_waiting()}
        aria-disabled={@is_walking}
        on.click={game.move_or_stay()}
      >
        match @herd.stage {
          :grazing => "Move to {leg.to.title}"
          :waiting_for_calves => "Call off the move"
          :waiting_at_ford => "Go back to camp"
          :walking(_) => "Climbing to {leg.to.title}…"
        }
      </button>
    }
  </div>
}
