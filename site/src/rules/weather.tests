test "a seed always gives the same weather, and the next seed gives other weather" (seed: u16) {
  expect Spring.gentle.weather(seed) == Spring.gentle.weather(seed)
  expect Spring.gentle.weather(seed) != Spring.gentle.weather(Int(seed) + 1)
}

test "every spring ends warmer than it began" (spring: Spring, seed: Int) {
  days = spring.weather(seed)
  expect days[season_days - 1].temperature > days[0].temperature + 50
}
