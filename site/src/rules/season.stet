// One spring, a day at a time: the herd on the mountain, and a diary of how it fared.
import ./herd { Herd, Stage }
import ./meadow { Meadow, Mouthfuls, vigor_adds_growth }
import ./mountain { Mountain, Vigors, mild_week }
import ./route { Camp, Leg, leg_from }
import ./thaw { thaw_after }
import ./weather { Weather, season_days }
import ./year { Year, calves_of, spring_of }

// A day in the diary. Nourishment is a percentage of a bellyful of tender grass.
pub type Entry {
  pub readonly camp: Camp,
  pub readonly stage: Stage,
  pub readonly eaten: Mouthfuls,
  pub readonly nourishment: Int,
  pub readonly best_camp: Camp,
  pub readonly best_nourishment: Int,
  pub readonly meadows: List<Meadow>,
}
  claim 0 <= @nourishment <= @best_nourishment <= 100
  // An empty belly earns nothing, and the herd is measured against the day's richest meadow.
  claim if @eaten == 0 { @nourishment == 0 }
  claim @meadows.size == Camp.all.size
  claim every meadow in @meadows { meadow.richness() <= @meadows[Int(@best_camp)].richness() }
  claim @best_nourishment == max(@nourishment, @meadows[Int(@best_camp)].richness())

pub type Season {
  pub readonly year: Year,
  pub readonly weather: List<Weather>,
  pub readonly mountain: Mountain,
  pub readonly herd: Herd,
  pub readonly diary: List<Entry> = [],
}
  claim @diary.size <= @weather.size == season_days
  // Every mouthful in the diary came out of a meadow, and none left a meadow in any other way.
  claim @diary.sum(entry => entry.eaten) == @mountain.eaten()
  // A meadow's snow and the age of its grass follow from its height, its slope and the weather so
  // far, whatever the herd has done.
  claim every meadow in @mountain.meadows {
    meadow.thaw()
      == thaw_after(meadow.site, spring_of(@year).snowpack, mild_week + @weather[..@diary.size])
  }
  // On the day that the herd crosses a ford, the water is no more than 60 cm deep.
  claim if @herd.stage is :walking(start) {
    start <= @diary.size
      and if start == @diary.size and leg_from(@herd.camp)?.ford is some(ford) {
        @mountain.depth(ford) <= 60
      }
  }

pub fn Season.new(year: Year, vigors: Vigors) -> Season {
  claim result.year == year and result.diary.is_empty()
  claim result.herd.camp == :home and result.herd.has_just(calves_of(year))
  claim every i, meadow in result.mountain.meadows {
    meadow.vigor == vigors[i] and meadow.overgrazed_days == 0
  }

  spring = spring_of(year)
  Season {
    year,
    weather: spring.weather(year),
    mountain: Mountain(vigors, spring.snowpack),
    herd: Herd(calves_of(year)),
  }
}

pub fn Season.day(self) -> Int { @diary.size }

pub fn Season.is_over(self) -> Bool { @day() == season_days }

// The season ends on a fine summer's morning.
pub fn Season.today(self) -> Weather {
  @weather.get(@day()) else Weather { temperature: 160, sky: :clear }
}

// What a herd that has been told to move should be doing this morning.
spec fn stage_due(season: Season, leg: Leg) -> Stage {
  if not season.herd.calves_allow(leg, season.day()) { return :waiting_for_calves }
  if leg.ford is some(ford) and season.mountain.depth(ford) > 60 { return :waiting_at_ford }
  :walking(season.day())
}

// Tells the herd to move to its next camp, which it does as soon as that's safe.
pub fn Season.move_on(edit self) {
  claim identical(self, Season { ..old self, herd: @herd })
  claim @herd.camp == old @herd.camp and @herd.calves == old @herd.calves

  // An order is never dropped, the herd never waits without a reason, and no walk is restarted.
  claim if not @is_over()
      and old @herd.stage is not :walking(_)
      and leg_from(@herd.camp) is some(leg) {
    @herd.stage == stage_due(self, leg)
  } else {
    @herd.stage == old @herd.stage
  }

  if @is_over() { return }
  ford = leg_from(@herd.camp)?.ford
  @herd.set_out(@day(), ford.map(it => @mountain.is_safe(it)) else true)
}

pub fn Season.stay(edit self) {
  claim identical(self, Season { ..old self, herd: @herd })
  claim @herd.camp == old @herd.camp and @herd.calves == old @herd.calves
  claim @herd.stage == if old @herd.stage is :walking(_) { old @herd.stage } else { :grazing }

  @herd.stay()
}

spec fn bellyful(herd: Herd, day: Int) -> Int {
  1000 + 40 * herd.calves.count(calf => calf.birthday <= day)
}

// A day's meal as the README gives it, in numbers that owe nothing to the code that serves it.
spec fn meal_due(mountain: Mountain, herd: Herd, day: Int) -> Int {
  opaque
  meadow = mountain.meadows[Int(herd.camp)]
  ration = match herd.stage {
    :grazing | :waiting_for_calves => bellyful(herd, day)
    :waiting_at_ford => bellyful(herd, day) / 2
    :walking(_) => 0
  }

  min(ration, meadow.grown - meadow.eaten)
}

// The entry says where the herd was, what it ate, and how far spring had come in each meadow. Half
// a meal nourishes half as well, and so does grass that's half as good.
spec fn Entry.tells_of(self, mountain: Mountain, herd: Herd, day: Int) -> Bool {
  opaque
  (@camp, @stage) == (herd.camp, herd.stage)
    and @eaten == meal_due(mountain, herd, day)
    and @nourishment == @eaten * mountain.meadow(herd.camp).quality() / bellyful(herd, day)
    and every i, meadow in mountain.meadows { @meadows[i].thaw() == meadow.thaw() }
}

// The meal comes from the herd's own camp, and no other meadow loses a mouthful. The day counts
// against that meadow just when the herd grazes it and leaves less than a third.
spec fn has_fed(before: Mountain, after: Mountain, herd: Herd, day: Int) -> Bool {
  every i, meadow in before.meadows {
    is_grazed = i == Int(herd.camp) and herd.stage is not :walking(_)
    eaten = meadow.eaten + (if is_grazed { meal_due(before, herd, day) } else { 0 })
    is_overgrazed = is_grazed and 3 * eaten > 2 * meadow.grown
    after.meadows[i].eaten == eaten
      and after.meadows[i].overgrazed_days
        == meadow.overgrazed_days + (if is_overgrazed { 1 } else { 0 })
  }
}

// Whether today's meal will count against the herd's meadow, if its orders stay as they are.
pub fn Season.will_overgraze(self) -> Bool {
  meal = ration(@herd, @day())
  if @is_over() or meal == 0 { return false }
  var meadow = copy @mountain.meadow(@herd.camp)
  _ = meadow.graze(meal)
  meadow.is_overgrazed()
}

// The nourishment that today's meal will give, if the herd's orders stay as they are.
pub fn Season.nourishment_today(self) -> Int {
  var mountain = copy @mountain
  feed(edit mountain, @herd, @day()).nourishment
}

pub fn Season.pass_day(edit self) {
  // The herd has its one meal, and the diary gains one day.
  claim if old @diary.size == 120 {
    identical(self, old self)
  } else {
    has_fed(old @mountain, @mountain, old @herd, old @diary.size)
      and @diary.last() is some(entry)
      and @diary == old @diary + [entry]
      and entry.tells_of(old @mountain, old @herd, old @diary.size)
  }

  // The meal gives just what was said that morning.
  claim if not old @is_over() { @diary.last()?.nourishment == old @nourishment_today() }

  // No day counts against a meadow without a warning that morning, and no warning is idle.
  claim every i, meadow in old @mountain.meadows {
    (@mountain.meadows[i].overgrazed_days > meadow.overgrazed_days)
      == (i == Int(old @herd.camp) and old @will_overgraze())
  }

  // Overgrazing isn't paid for until next year.
  claim every i, meadow in old @mountain.meadows { @mountain.meadows[i].vigor == meadow.vigor }
  claim @herd.has_just(old @herd.calves)

  // A waiting herd leaves by itself on the first morning that it can, and no other herd sets out.
  claim if old @herd.stage == :grazing { identical(@herd, old @herd) }
  claim if old @herd.is_waiting() and not @is_over() and leg_from(@herd.camp) is some(leg) {
    @herd.stage == stage_due(self, leg)
  }

  // A walk ends at the next camp, on the day that it's due.
  claim if not old @is_over()
      and old @herd.stage is :walking(start)
      and leg_from(old @herd.camp) is some(leg) {
    if @day() < start + leg.days {
      identical(@herd, old @herd)
    } else {
      @herd.camp == leg.to and @herd.stage == :grazing
    }
  }

  // The herd changes camp only by walking, and no walk can skip the day of its ford.
  claim @herd.camp == old @herd.camp or old @herd.stage is :walking(_)
  claim if @herd.stage is :walking(start) { start == @day() or @herd.stage == old @herd.stage }

  // Every meadow thaws by the weather that the player was shown.
  claim if not old @is_over() {
    every i, meadow in old @mountain.meadows {
      @mountain.meadows[i].snow == meadow.site.snow_after(meadow.snow, old @today())
    }
  }

  if @is_over() { return }
  weather = @today()
  @diary.push(feed(edit @mountain, @herd, @diary.size))
  @mountain.pass_day(weather)
  spec days = mild_week + @weather[..@diary.size]
  prove days == mild_week + @weather[..old @diary.size] + [weather]
  prove every meadow in @mountain.meadows {
    meadow.thaw() == thaw_after(meadow.site, spring_of(@year).snowpack, days)
  }

  @herd.arrive(@diary.size)
  if @herd.is_waiting() { @move_on() }
}

// There's no time to graze on the trail, and a riverbank has only the meadow's thin edge.
table ration_percent(stage: Stage) -> Int {
  :grazing or :waiting_for_calves => 100
  :waiting_at_ford                => 50
  :walking(_)                     => 0
}

fn ration(herd: Herd, day: Int) -> Int { herd.appetite(day) * ration_percent(herd.stage) / 100 }

fn feed(edit mountain: Mountain, herd: Herd, day: Int) -> Entry {
  claim has_fed(old mountain, mountain, herd, day) and result.tells_of(old mountain, herd, day)
  claim mountain.eaten() == old mountain.eaten() + result.eaten
  claim every i, meadow in old mountain.meadows {
    after = mountain.meadows[i]
    after.thaw() == meadow.thaw() and after.site == meadow.site and after.vigor == meadow.vigor
  }

  meal = ration(herd, day)
  eaten = if meal > 0 { mountain.graze(herd.camp, meal) } else { 0 }
  nourishment = eaten * mountain.meadow(herd.camp).quality() / herd.appetite(day)
  best_camp = mountain.best_camp()
  Entry {
    camp: herd.camp,
    stage: herd.stage,
    eaten,
    nourishment,
    best_camp,
    best_nourishment: max(nourishment, mountain.meadow(best_camp).richness()),
    meadows: mountain.meadows,
  }
}

// What the herd has had so far, as a percentage of what the best grass of each day would have
// given.
pub fn Season.score(self) -> Int {
  claim 0 <= result <= 100

  // It's that share exactly, rounded down.
  spec had = @diary.sum(entry => entry.nourishment)
  spec offered = @diary.sum(entry => entry.best_nourishment)
  claim if offered == 0 { result == 0 } else { 0 <= 100 * had - result * offered < offered }

  best = @diary.sum(entry => entry.best_nourishment)
  if best == 0 { 0 } else { 100 * @diary.sum(entry => entry.nourishment) / best }
}

// The mountain today and on the days after, if nothing grazes it. It stops at the season's end.
pub fn Season.outlook(self, days: Int) -> List<Mountain> {
  var mountain = copy @mountain, mornings = List<Mountain>()
  for weather in @weather[@day()..min(@day() + days, season_days)] {
    mornings.push(mountain)
    mountain.pass_day(weather)
  }

  mornings
}

// The days that are left on which this leg's ford will be too deep.
pub fn Season.floods(self, leg: Leg) -> List<Int> {
  ford = leg.ford else return []
  var days = List<Int>()
  for ahead, mountain in @outlook(season_days) {
    if not mountain.is_safe(ford) { days.push(@day() + ahead) }
  }

  days
}

// Take the same day of the same spring, herded in any two ways. A meadow with less vigor has grown
// no more grass, and once it's green, it has grown less.
pub proof fn worn_meadows_grow_less(worn: Season, healthy: Season, camp: Camp) {
  spec thin = worn.mountain.meadow(camp)
  spec lush = healthy.mountain.meadow(camp)

  require worn.year == healthy.year and worn.weather == healthy.weather
  require worn.day() == healthy.day() and thin.vigor <= lush.vigor

  claim thin.grown <= lush.grown
  claim if thin.vigor < lush.vigor and lush.grown > 0 { thin.grown < lush.grown }

  if thin.vigor < lush.vigor and thin.age > 0 {
    vigor_adds_growth(thin.peak_growth, thin.vigor, lush.vigor, thin.age)
  }
}
