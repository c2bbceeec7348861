// This year's calves: how strong each is, and whether it could make the next leg if the herd left
// today.
import ../game
import ../rules/herd { Calf }
import ../rules/route { leg_from }
import ../rules/season { Season }
import ../words
import ./strength_gauge { StrengthGauge }

fn age(calf: Calf, day: Int) -> Text {
  if not calf.is_born(day) { return "due {words.short_date(calf.birthday)}" }
  if calf.birthday == day { return "born today" }
  "{(day - calf.birthday).with_noun("day", "days")} old"
}

fn holds_until(calf: Calf, season: Season) -> Int? {
  leg = try leg_from(season.herd.camp)
  if season.herd.stage is :walking(_) { return none }
  calf.fit_day(leg, season.day())
}

// When the herd can next move, or else its last chance before the next birth.
fn advice(season: Season) -> Text? {
  (herd, today) = (season.herd, season.day())
  leg = try leg_from(herd.camp)
  if herd.stage is :walking(_) { return none }
  floods = season.floods(leg)
  ready_day = herd.ready_day(leg, today, floods)
  if ready_day > today { return "The herd can't leave until {words.date(ready_day)}." }
  deadline = try herd.deadline(leg, today, floods)
  "Leave by {words.date(deadline.last_day)}, or wait for {deadline.calf.name}."
}

pub view Calves() {
  live season = game.season

  <section class="sheet calves">
    <header>
      <h2 class="eyebrow">"Calves"</h2>
      if leg_from(@season.herd.camp) is some(leg) {
        <strong>"Must be {leg.calf_age} days old to go on"</strong>
      }
    </header>
    <ul>
      for calf in @season.herd.calves {
        fit_day = holds_until(calf, @season)
        <li class.unborn={not calf.is_born(@season.day())} class.holding={fit_day is not none}>
          <b>{calf.name}</b>
          <span class="age">{age(calf, @season.day())}</span>
          if calf.is_born(@season.day()) { <StrengthGauge calf={calf}/> }
          if fit_day is some(day) { <span class="ready">"fit {words.short_date(day)}"</span> }
        </li>
      }
    </ul>
    <footer>
      <span class="meal">"Today's meal gives {@season.nourishment_today()}."</span>
      if advice(@season) is some(sentence) { <p>{sentence}</p> }
    </footer>
  </section>
}
