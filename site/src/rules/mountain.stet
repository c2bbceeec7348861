// All the meadows, and the river that their snow melts into.
import ./meadow { Meadow, Mouthfuls, Vigor }
import ./route { Camp, Ford }
import ./thaw { Site, is_as_mild, thaw_after }
import ./weather { Snowpack, Weather }

// The deepest water that a calf can wade, in centimeters.
pub const safe_depth = 60
const storm_rain = 20

pub type Vigors = List<Vigor> where it.size == Camp.all.size

pub const full_vigor: Vigors = List.filled(Camp.all.size, 100)

pub type Mountain { pub readonly meadows: List<Meadow>, pub readonly flow: Int = 0 }
  claim @meadows.size == Camp.all.size
  // Each camp's meadow has that camp's height, slope and soil.
  claim every camp: Camp {
    @meadows[Int(camp)].site == Site { height: camp.height, slope: camp.slope }
      and @meadows[Int(camp)].peak_growth == camp.peak_growth
  }
  // On every day, a lower, sunnier meadow has no more snow, and its grass is no younger.
  claim every mild in @meadows {
    every harsh in @meadows {
      if is_as_mild(mild.site, harsh.site) { mild.snow <= harsh.snow and mild.age >= harsh.age }
    }
  }

// The last week of March, which starts the grass in the valley.
pub const mild_week: List<Weather> = List.filled(7, Weather { temperature: 20, sky: :cloudy })

// The mountain on the first of April.
pub fn Mountain.new(vigors: Vigors, snowpack: Snowpack) -> Mountain {
  claim every i, meadow in result.meadows {
    meadow.vigor == vigors[i] and meadow.overgrazed_days == 0
  }

  claim every meadow in result.meadows {
    meadow.thaw() == thaw_after(meadow.site, snowpack, mild_week)
  }

  meadows = Camp.all.map(camp => Meadow(camp.site(), camp.peak_growth, vigors[Int(camp)], snowpack))
  var mountain = Mountain { meadows }
  for day, weather in mild_week {
    // The prover can find this for itself, but only by a long search.
    invariant every meadow in mountain.meadows {
      meadow.thaw() == thaw_after(meadow.site, snowpack, mild_week[..day])
    }

    mountain.pass_day(weather)
  }

  mountain
}

pub fn Mountain.meadow(self, camp: Camp) -> Meadow { @meadows[Int(camp)] }

pub fn Mountain.vigors(self) -> Vigors {
  claim every i, meadow in @meadows { result[i] == meadow.vigor }

  @meadows.map(meadow => meadow.vigor)
}

pub fn Mountain.next_vigors(self) -> Vigors {
  claim every i, meadow in @meadows { result[i] == meadow.next_vigor() }

  @meadows.map(meadow => meadow.next_vigor())
}

pub fn Mountain.pass_day(edit self, weather: Weather) {
  claim every i, meadow in old @meadows {
    @meadows[i].snow == meadow.site.snow_after(meadow.snow, weather)
  }

  claim every i, meadow in old @meadows {
    @meadows[i].thaw() == meadow.thaw().next_day(meadow.site, weather)
  }

  // The weather eats nothing, and wears no meadow out.
  claim every i, meadow in old @meadows {
    after = @meadows[i]
    after.eaten == meadow.eaten
      and after.overgrazed_days == meadow.overgrazed_days
      and after.vigor == meadow.vigor
  }

  claim @eaten() == old @eaten()

  // All the snow that melts goes into the river, with a storm's rain.
  spec melted = (old @meadows).sum(meadow => min(meadow.snow, max(0, meadow.site.warmth(weather))))
  claim @flow == old @flow / 2 + melted + (if weather.sky == :stormy { 20 } else { 0 })

  meltwater = @meadows.sum(meadow => meadow.site.melt(meadow.snow, weather))
  rain = if weather.sky == :stormy { storm_rain } else { 0 }

  // Half of the river drains away each day, so a flood outlasts the warmth that caused it.
  @flow = @flow / 2 + meltwater + rain
  for edit meadow in @meadows { meadow.pass_day(weather) }
}

pub fn Mountain.depth(self, ford: Ford) -> Int { ford.low_water + @flow * ford.share / 100 }

// More water in the river never makes a ford shallower, and enough of it closes either one.
pub proof fn meltwater_swells_fords(low: Mountain, high: Mountain, ford: Ford) {
  require 0 <= low.flow <= high.flow
  claim low.depth(ford) <= high.depth(ford)
  claim if low.flow == 0 { low.is_safe(ford) }
  claim if high.flow >= 80 { not high.is_safe(ford) }
}

pub fn Mountain.is_safe(self, ford: Ford) -> Bool { @depth(ford) <= safe_depth }

pub fn Mountain.graze(edit self, camp: Camp, appetite: Mouthfuls) -> Mouthfuls {
  claim result == min(appetite, old @meadow(camp).standing())
  claim @meadow(camp).eaten == old @meadow(camp).eaten + result
  claim @eaten() == old @eaten() + result

  @meadows[Int(camp)].graze(appetite)
}

pub spec fn Mountain.eaten(self) -> Int { @meadows.sum(meadow => meadow.eaten) }

// Where the grass is richest. If several meadows tie, it's the highest of them.
pub fn Mountain.best_camp(self) -> Camp {
  claim every camp in Camp.all { @meadow(camp).richness() <= @meadow(result).richness() }
  claim every camp in Camp.all {
    if @meadow(camp).richness() == @meadow(result).richness() { camp.height <= result.height }
  }

  Camp.all.max_by(camp => (@meadow(camp).richness(), camp.height)) else panic("there are no camps")
}
