// How the snow comes and goes, which follows from a place's height, its slope and the weather.
import ./weather { Sky, Snowpack, Weather }

pub const valley_floor = 3400
const storm_snow = 30

// Heights are in meters, and depths of snow in millimeters.
pub type Height = Int where valley_floor <= it <= 9000
pub type Snow = Int where it >= 0

pub table Slope | sunshine: Int {
  shady         | -1
  level         | 0
  sunny         | 1
}

pub data Site { height: Height, slope: Slope }

table sun_strength(sky: Sky) -> Int {
  :clear  => 10
  :cloudy => 4
  :stormy => 0
}

// The air cools by 0.6 degrees for each 100 meters.
pub fn Site.air(self, weather: Weather) -> Int {
  weather.temperature - (@height - valley_floor) * 6 / 100
}

pub fn freezing_height(weather: Weather) -> Int { valley_floor + weather.temperature * 100 / 6 }

// The ground is warmer than the air if it faces the sun, and colder if it faces away.
pub fn Site.warmth(self, weather: Weather) -> Int {
  @air(weather) + @slope.sunshine * sun_strength(weather.sky)
}

pub fn Site.winter_snow(self, snowpack: Snowpack) -> Snow {
  (@height - valley_floor) * snowpack / 300
}

pub fn Site.snowfall(self, weather: Weather) -> Snow {
  if weather.sky == :stormy and @air(weather) <= 0 { storm_snow } else { 0 }
}

// Each degree above freezing melts a centimeter a day.
pub fn Site.melt(self, snow: Snow, weather: Weather) -> Snow {
  claim result <= snow
  claim (result > 0) == (snow > 0 and @warmth(weather) > 0)

  min(snow, max(@warmth(weather), 0))
}

pub fn Site.snow_after(self, snow: Snow, weather: Weather) -> Snow {
  snow - @melt(snow, weather) + @snowfall(weather)
}

pub spec data Thaw { snow: Int, growing_days: Int }

pub spec fn Thaw.next_day(self, site: Site, weather: Weather) -> Thaw {
  opaque
  warmth = site.warmth(weather)
  snow = max(0, @snow - max(0, warmth)) + site.snowfall(weather)
  Thaw { snow, growing_days: @growing_days + (if snow == 0 and warmth > 0 { 1 } else { 0 }) }
}

// Where the winter's snow and a run of days leave a place.
pub spec fn thaw_after(site: Site, snowpack: Snowpack, days: [Weather]) -> Thaw {
  today = days.last() else return Thaw { snow: site.winter_snow(snowpack), growing_days: 0 }
  thaw_after(site, snowpack, days[..days.size - 1]).next_day(site, today)
}

// Whether the first place is no higher and no shadier than the second.
pub spec fn is_as_mild(mild: Site, harsh: Site) -> Bool {
  mild.height <= harsh.height
    and (mild.slope == harsh.slope or mild.slope == :sunny or harsh.slope == :shady)
}

// A lower, sunnier place comes out of the winter with no more snow than a higher, shadier one.
pub proof fn low_and_sunny_starts_ahead(mild: Site, harsh: Site, snowpack: Snowpack) {
  require is_as_mild(mild, harsh)
  claim mild.winter_snow(snowpack) <= harsh.winter_snow(snowpack)
}

// No day's weather can then put it behind, so it thaws at least as soon.
pub proof fn low_and_sunny_stays_ahead(
  mild: Site,
  harsh: Site,
  less: Snow,
  more: Snow,
  day: Weather,
) {
  require is_as_mild(mild, harsh) and less <= more
  claim mild.snow_after(less, day) <= harsh.snow_after(more, day)
}

// Under the same sky, a warmer day never leaves more snow than a colder one.
pub proof fn warmth_thaws_faster(site: Site, snow: Snow, warm: Weather, cold: Weather) {
  require warm.sky == cold.sky and warm.temperature >= cold.temperature
  claim site.snow_after(snow, warm) <= site.snow_after(snow, cold)
}
