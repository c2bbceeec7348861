import ./mountain { full_vigor }

type Choice = move_on | stay | wait

test "a day at home feeds ten yaks on tender grass" {
  var season = Season(1, full_vigor)
  expect season.score() == 0
  season.pass_day()
  expect (season.diary[0].eaten, season.diary[0].nourishment, season.score()) == (1000, 100, 100)
}

test "a herd eats nothing on the trail, or where it has outrun the thaw" {
  var season = Season(1, full_vigor)
  season.pass_day()
  season.move_on()
  for _ in 0..3 { season.pass_day() }
  expect season.herd.camp == :juniper and season.mountain.meadow(:juniper).snow > 0
  expect season.diary.map(entry => entry.eaten) == [1000, 0, 0, 0]
  expect season.score() == 25
}

test "nothing changes once the season is over" {
  var season = Season(1, full_vigor)
  for _ in 0..season_days { season.pass_day() }
  finished = copy season
  season.move_on()
  season.pass_day()
  expect season == finished and season.outlook(5).is_empty()
}

test "whatever the herder does, the fords follow their forecast and no deep one is crossed" (
  year: Year,
  choices: [Choice; 40],
) {
  var season = Season(year, full_vigor)
  forecast = season.outlook(season_days)
  for day in 0..season_days {
    match choices[day / 3] {
      :move_on if day % 6 == 0 => season.move_on()
      :stay => season.stay()
      else => {}
    }

    if leg_from(season.herd.camp)?.ford is some(ford) {
      depth = forecast[day].depth(ford)
      expect season.mountain.depth(ford) == depth
      if season.herd.stage == :walking(day) { expect depth <= 60 }
      if season.herd.stage == :waiting_at_ford { expect depth > 60 }
    }

    season.pass_day()
  }
}

test "a herd with two calves gets half of its 1,080 mouthfuls while it waits at a ford" {
  var season = Season(1, full_vigor)
  for day in 0..=37 {
    if day == 12 or day == 37 { season.move_on() }
    season.pass_day()
  }

  expect season.diary[37].stage == :waiting_at_ford
  expect season.diary[36..].map(entry => entry.eaten) == [1080, 540]
}

test "a herd that waits for a calf has its full ration, and takes it from its own camp" {
  var season = Season(1, full_vigor)
  for day in 0..=14 {
    if day == 8 { season.move_on() }
    season.pass_day()
  }

  // Dawa is born on day 9 and can walk on day 12, and the walk takes two days.
  expect season.diary[8..12].all(entry => entry.stage == :waiting_for_calves)
  expect season.diary[8..].map(entry => entry.eaten) == [1000, 1040, 1040, 1040, 0, 0, 1040]
  expect season.mountain.meadows.map(meadow => meadow.eaten) == [12_120, 1040, 0, 0, 0, 0, 0]
}

// The day that a camp's grass first shows, or 120 if it never does.
fn first_green_day(mornings: [Mountain], camp: Camp) -> Int {
  mornings.count(mountain => mountain.meadow(camp).grown == 0)
}

// The claims on Mountain allow a tie, so they'd hold even if height and sun made no difference.
test "spring climbs the real meadows in order, and a sunny slope is days ahead of a shady one" {
  mornings = Season(each(1..=24), full_vigor).outlook(season_days)
  climbs: List<List<Camp>> = [[:home, :juniper, :poppy, :sky], [:home, :birch, :marmot, :raven]]
  for camps in climbs {
    days = camps.map(camp => first_green_day(mornings, camp))
    expect 0 == days[0] < days[1] < days[2] < days[3] < season_days
  }

  // In each of these pairs, the shady meadow is only 50 meters higher.
  expect first_green_day(mornings, :juniper) + 7 <= first_green_day(mornings, :birch)
  expect first_green_day(mornings, :poppy) + 7 <= first_green_day(mornings, :raven)
}

test "on the first of April of any year, there are four calves to come, with different names" (
  year: Year,
) {
  calves = Season(year, full_vigor).herd.calves
  expect calves.size == 4 and Set.of(calves.map(calf => calf.name)).size == 4

  // Even the last is old enough for the last climb with time to spare.
  expect calves.all(calf => 0 < calf.birthday <= 65)
}
