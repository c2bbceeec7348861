// One meadow's grass: how it grows, how it's eaten, and how it comes back the next year.
import ./thaw { Site, Snow, Thaw }
import ./weather { Snowpack, Weather }

// Grass is at its best for this many days after it appears.
pub const tender_days = 12
const sprouting_days = 5
const least_vigor = 40

pub type Mouthfuls = Int where it >= 0
pub type Days = Int where it >= 0
pub type Percent = Int where 0 <= it <= 100

// How much grass a meadow grows, as a percentage of what it grows in full health.
pub type Vigor = Int where least_vigor <= it <= 100

pub type Meadow {
  pub readonly site: Site,
  pub readonly vigor: Vigor,
  pub readonly snow: Snow,
  // The age of the grass, which counts only the days that it could grow on.
  pub readonly age: Days = 0,
  pub readonly grown: Mouthfuls = 0,
  pub readonly eaten: Mouthfuls = 0,
  pub readonly overgrazed_days: Days = 0,
  pub readonly peak_growth: Mouthfuls,
}
  // The herd can eat only what has grown.
  claim @eaten <= @grown
  // What has grown depends on the grass's age and the meadow's vigor, and not on how it's grazed.
  claim @grown == total_growth(@peak_growth, @vigor, @age)

pub spec fn total_growth(peak_growth: Mouthfuls, vigor: Vigor, age: Days) -> Int {
  opaque
  if age == 0 { return 0 }
  total_growth(peak_growth, vigor, age - 1) + peak_growth * growth_rate(age) * vigor / 10_000
}

// Rounding can't hide even one point of vigor, unless a meadow is far poorer than any real one.
pub proof fn vigor_adds_growth(peak_growth: Mouthfuls, less: Vigor, more: Vigor, age: Days) {
  require peak_growth >= 500 and less < more and age > 0
  claim total_growth(peak_growth, less, age) < total_growth(peak_growth, more, age)

  if age > 1 { vigor_adds_growth(peak_growth, less, more, age - 1) }
}

pub fn Meadow.new(site: Site, peak_growth: Mouthfuls, vigor: Vigor, snowpack: Snowpack) -> Meadow {
  claim result.snow == site.winter_snow(snowpack) and result.grown == 0
  claim result.vigor == vigor and result.overgrazed_days == 0

  Meadow { site, peak_growth, vigor, snow: site.winter_snow(snowpack) }
}

pub spec fn Meadow.thaw(self) -> Thaw { Thaw { snow: @snow, growing_days: @age } }

pub fn Meadow.standing(self) -> Mouthfuls { @grown - @eaten }

pub fn Meadow.pass_day(edit self, weather: Weather) {
  claim @snow == @site.snow_after(old @snow, weather) and @site == old @site
  claim @thaw() == old @thaw().next_day(@site, weather)
  claim @eaten == old @eaten and @grown >= old @grown

  // Nothing grows under snow or in a frost, and on any other day the grass gets a day older.
  claim if @snow > 0 or @site.warmth(weather) <= 0 {
    @grown == old @grown and @age == old @age
  } else {
    @age == old @age + 1
  }

  @snow = @site.snow_after(@snow, weather)
  if @snow == 0 and @site.warmth(weather) > 0 {
    @age += 1
    @grown += @peak_growth * growth_rate(@age) * @vigor / 10_000
  }
}

// Growth quickens for a few days, holds, and then slows as the grass goes to seed.
fn growth_rate(age: Days) -> Percent {
  if age < sprouting_days { return age * 100 / sprouting_days }
  max(20, 100 - 4 * max(0, age - 20))
}

// How nourishing each mouthful is.
pub fn Meadow.quality(self) -> Percent { max(25, 100 - 3 * max(0, @age - tender_days)) }

// How good a pasture this is, by the age of its grass alone. New shoots are rich but sparse.
pub fn Meadow.richness(self) -> Percent {
  if @age < sprouting_days { growth_rate(@age) } else { @quality() }
}

pub type Growth = snowbound | bare | sprouting | tender | ripening | coarse

pub fn Meadow.growth(self) -> Growth {
  // The cards, the status line and the chart go by this, so none of them can hide the snow.
  claim (result == :snowbound) == (@snow > 0)
  claim (result == :bare) == (@snow == 0 and @age == 0)

  if @snow > 0 { return :snowbound }
  if @age == 0 { return :bare }
  if @age < sprouting_days { return :sprouting }
  if @age <= tender_days { return :tender }
  if @quality() >= 60 { :ripening } else { :coarse }
}

// A meadow needs to keep a third of what it has grown, to feed its roots.
pub fn Meadow.is_overgrazed(self) -> Bool { @standing() * 3 < @grown }

// Grazes for a day, and returns how much was eaten.
pub fn Meadow.graze(edit self, appetite: Mouthfuls) -> Mouthfuls {
  claim result == min(appetite, old @grown - old @eaten)
  claim @eaten == old @eaten + result and @grown == old @grown and @snow == old @snow
  claim @overgrazed_days == old @overgrazed_days + (if 3 * @eaten > 2 * @grown { 1 } else { 0 })

  meal = min(appetite, @standing())
  @eaten += meal
  if @is_overgrazed() { @overgrazed_days += 1 }
  meal
}

pub fn Meadow.next_vigor(self) -> Vigor {
  claim if @overgrazed_days > 0 { result < @vigor or result == 40 }
  claim if @overgrazed_days == 0 { result > @vigor or result == 100 }

  if @overgrazed_days == 0 { return min(100, @vigor + 15) }
  max(least_vigor, @vigor - 3 * @overgrazed_days)
}
