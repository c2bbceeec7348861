import ./mountain { full_vigor }

test "no year's floods and births keep a sensible herder from the top" {
  season = herd_for(each(1..=24), full_vigor)
  expect season.herd.camp == :sky
  expect season.score() >= 70
}

test "staying at home and racing to the top both do badly" {
  is_racing = each(false, true)
  var season = Season(1, full_vigor)
  while not season.is_over() {
    if is_racing { season.move_on() }
    season.pass_day()
  }

  expect season.score() < 40
  expect season.mountain.meadows.any(meadow => meadow.next_vigor() < 100)
}
