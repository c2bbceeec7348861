const frost = Weather { temperature: -50, sky: :cloudy }

test "in April, only the valley has grass" {
  mountain = Mountain(full_vigor, 100)
  expect mountain.meadows.map(meadow => meadow.grown) == [8500, 0, 0, 0, 0, 0, 0]
  expect mountain.best_camp() == :home
}

test "snowmelt swells a ford, and a frost lets it fall" {
  var mountain = Mountain(full_vigor, 100)
  expect mountain.depth(:willow) == 25

  // This melts 60, 34, 20 and 9 mm from the four meadows above the valley.
  mountain.pass_day(Weather { temperature: 80, sky: :clear })
  expect mountain.depth(:willow) == 25 + 123 / 2 and not mountain.is_safe(:willow)
  mountain.pass_day(frost)
  expect mountain.depth(:willow) == 61 and not mountain.is_safe(:willow)
  mountain.pass_day(frost)
  expect mountain.is_safe(:willow)
}

test "grazing one meadow leaves the others alone" {
  var mountain = Mountain(full_vigor, 100)
  expect mountain.graze(:juniper, 500) == 0
  expect mountain.graze(:home, 500) == 500
  expect mountain.meadows.map(meadow => meadow.eaten) == [500, 0, 0, 0, 0, 0, 0]
}
