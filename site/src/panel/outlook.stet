// The way to the next camp, and the coming week's weather and water.
import icons { Icon }

import ../game
import ../rules/mountain { safe_depth }
import ../rules/route { Leg, leg_from, next_ford }
import ../rules/weather { Sky }
import ../words

const days_shown = 7

fn describe(leg: Leg) -> Text {
  days = leg.days.with_noun("day", "days")
  if leg.ford is some(ford) { return "{days}, across {ford.title}" }
  if leg.is_hard() { "A hard climb of {days}" } else { "An easy walk of {days}" }
}

pub view Outlook() {
  live season = game.season
  live ford_ahead = next_ford(@season.herd.camp)

  <section class="sheet outlook">
    <header>
      <h2 class="eyebrow">"The way ahead"</h2>
      if leg_from(@season.herd.camp) is some(leg) { <strong>{describe(leg)}</strong> }
    </header>
    <ol>
      for ahead, mountain in @season.outlook(days_shown) key ahead {
        day = @season.day() + ahead
        weather = @season.weather[day]
        <li>
          <small>
            if ahead == 0 { "Today" } else { {words.short_date(day)} }
          </small>
          <SkyIcon sky={weather.sky}/>
          <span class="degrees">{words.degrees(@season.herd.camp.site().air(weather))}</span>
          if @ford_ahead is some(ford) {
            <span class="depth" class.unsafe={not mountain.is_safe(ford)}>
              "{mountain.depth(ford)}"
            </span>
          }
        </li>
      }
    </ol>
    <p>
      if @ford_ahead is some(ford) {
        "{ford.title}, in cm. It's safe to cross at {safe_depth} or less."
      } else {
        "Both fords are behind you."
      }
    </p>
  </section>
}

view SkyIcon(sky: Sky) {
  <span class="sky {sky.name}" role="img" aria-label={sky.name}>
    match sky {
      :clear => <Icon name={icons.sun}/>
      :cloudy => <Icon name={icons.cloud}/>
      :stormy => <Icon name={icons.cloud_hail}/>
    }
  </span>
}
