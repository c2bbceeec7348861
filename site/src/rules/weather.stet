// A day's weather, and the weather of a whole spring.
import random

pub const season_days = 120

// Temperatures are in tenths of a degree Celsius, so that the rules need only whole numbers.
pub type Temperature = Int where -500 <= it <= 500

pub type Sky = clear | cloudy | stormy

// The temperature is the one on the valley floor.
pub data Weather { temperature: Temperature, sky: Sky }

// How much snow the winter left, as a percentage of the usual amount.
pub type Snowpack = Int where 0 <= it <= 200

pub table Spring | title: Str              | extra_warmth: Int | snowpack: Snowpack | storm_chance: F64 {
  gentle         | "A gentle spring"       | 0                 | 100                | 0.3
  late           | "A late, snowy spring"  | -5                | 125                | 0.35
  early          | "An early, warm spring" | 12                | 85                 | 0.2
  stormy         | "A stormy spring"       | 3                 | 110                | 0.55
}

// The weather comes in spells of a few days, fair and foul by turns, on top of a steady warming.
pub fn Spring.weather(self, seed: Int) -> List<Weather> {
  claim result.size == season_days

  var rng = random.new(seed), days = List<Weather>(), is_fair = false, spell_end = 0, swing = 0
  for day in 0..season_days {
    if day == spell_end {
      is_fair = not is_fair
      spell_end += if is_fair { rng.between(5, 9) } else { rng.between(3, 5) }
      swing = if is_fair { rng.between(4, 18) } else { -rng.between(14, 26) }
    }

    temperature = 35 + day + @extra_warmth + swing + rng.between(-5, 5)
    days.push(Weather { temperature, sky: @pick_sky(is_fair, edit rng) })
  }

  days
}

fn Spring.pick_sky(self, is_fair: Bool, edit rng: random.Rng) -> Sky {
  if is_fair {
    return if rng.chance(0.85) { :clear } else { :cloudy }
  }

  if rng.chance(@storm_chance) { :stormy } else { :cloudy }
}
