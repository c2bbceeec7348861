const frost = Weather { temperature: -50, sky: :cloudy }

test "in April, only the valley has grass" {
  mountain = Mountain(full_vigor, 100)
  expect mountain.meadows.map(meadow => meadow.grown) == [6500, 0, 0, 0, 0, 0, 0]
  expect mountain.best_camp() == :home
}

test "snowmelt swells a ford, and a frost lets it fall" {
  var mountain = Mountain(full_vigor, 100)
  expect mountain.depth(:willow) == 25

  // This melts 57, 34, 23 and 15 mm from the four meadows above the valley.
  mountain.pass_day(Weather { temperature: 80, sky: :clear })
  expect mountain.depth(:willow) == 92 and not mountain.is_safe(:willow)
  expect mountain.depth(:stony) == 82
  mountain.pass_day(frost)
  expect mountain.depth(:willow) == 58 and mountain.is_safe(:willow)
}

test "grazing one meadow leaves the others alone" {
  var mountain = Mountain(full_vigor, 100)
  expect mountain.graze(:juniper, 500) == 0
  expect mountain.graze(:home, 500) == 500
  expect mountain.meadows.map(meadow => meadow.eaten) == [500, 0, 0, 0, 0, 0, 0]
}
