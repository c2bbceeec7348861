import ../rules/mountain { full_vigor }

test "the herd is drawn going back only when it leaves the bank for its camp" {
  (year, days_between_orders) = (each(1..=8), each(1, 7, 11))
  var season = Season(year, full_vigor), last_seen = 0.0
  while not season.is_over() {
    if season.day() % days_between_orders == 0 { season.move_on() }
    if season.herd.stage is :grazing | :waiting_for_calves {
      last_seen = F64(Int(season.herd.camp))
    }

    for time_of_day in [0.0, 0.5, 1.0] {
      distance = distance_of(season, time_of_day)
      expect last_seen <= distance <= F64(Int(season.herd.camp) + 1)
      last_seen = distance
    }

    season.pass_day()
  }
}
