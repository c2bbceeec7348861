import ./mountain { full_vigor }
import ./year { Year }

test "a calf is strong at 2,250, and small once 100 a day would leave it short of that" {
  milks = [(2249, 0), (2250, 0), (2250, 7), (2249, 1), (2150, 1), (2149, 1), (0, 30), (0, 22)]
  expect milks.map(((gathered, days_left)) => Milk { gathered, days_left }.state())
    == [:small, :strong, :strong, :growing(1), :growing(100), :small, :growing(75), :small]
}

test "a calf that gathers 2,248 is small at 74" {
  var season = Season(1, full_vigor)
  for day in 0..120 {
    if [12, 23, 46, 66, 90, 102].has(day) { season.move_on() }
    season.pass_day()
  }

  nyima = milk_of(season.herd.calves[2], season.diary)
  expect (nyima.gathered, nyima.strength(), nyima.state()) == (2248, 74, :small)
  expect strong_calves(season) == 3
}

// The README's rule for a calf's strength, worked out by trying every meal.
fn plain_state(meals: [Int]) -> State {
  if meals.sum() / 30 >= 75 { return :strong }
  for needs in 0..=100 {
    if (meals.sum() + needs * (30 - meals.size)) / 30 >= 75 { return :growing(needs) }
  }

  :small
}

test "however the herd is led, each calf follows its own thirty meals, and ends strong or small" (
  year: Year,
  stays: [u8; 6],
) {
  var season = Season(year, full_vigor), days_in_camp = 0
  while not season.is_over() {
    days_in_camp = if season.herd.stage == :grazing { days_in_camp + 1 } else { 0 }
    if days_in_camp > 8 + (stays.get(Int(season.herd.camp)) else 0) % 16 { season.move_on() }
    promised = season.nourishment_today()
    season.pass_day()
    expect season.diary[season.day() - 1].nourishment == promised

    for calf in season.herd.calves {
      if not calf.is_born(season.day()) { continue }
      meals = season.diary[calf.birthday..min(calf.birthday + 30, season.day())].map(
        entry => entry.nourishment
      )
      milk = milk_of(calf, season.diary)
      expect (milk.strength(), milk.state()) == (meals.sum() / 30, plain_state(meals))
      if season.is_over() { expect milk.state() is not :growing(_) }
    }
  }
}
