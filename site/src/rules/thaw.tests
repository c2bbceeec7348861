// At 4,400 meters the air is six degrees colder than in the valley.
fn snow_next_day(slope: Slope, temperature: Int, sky: Sky) -> Snow {
  Site { height: 4400, slope }.snow_after(100, Weather { temperature, sky })
}

test "the sun melts a sunny slope faster than a shady one" {
  expect Slope.all.map(slope => snow_next_day(slope, 80, :clear)) == [90, 80, 70]
  expect Slope.all.map(slope => snow_next_day(slope, 80, :cloudy)) == [84, 80, 76]
}

test "a storm brings snow only where the air is freezing" {
  expect snow_next_day(:level, 60, :stormy) == 130
  expect snow_next_day(:level, 61, :stormy) == 99
  expect snow_next_day(:level, 20, :cloudy) == 100
}

expect snow_next_day(:sunny, 300, :clear) == 0
expect Site { height: 4300, slope: :level }.winter_snow(130) == 390

expect freezing_height(Weather { temperature: 60, sky: :stormy }) == 4400
