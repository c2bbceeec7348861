import ./mountain { full_vigor }

test "no year's floods and births keep a sensible herder from the top" {
  season = herd_for(each(1..=24), full_vigor)
  expect season.herd.camp == :sky
  expect season.score() >= 70
}

test "staying at home and racing to the top both do badly" {
  is_racing = each(false, true)
  var season = Season(1, full_vigor)
  while not season.is_over() {
    if is_racing { season.move_on() }
    season.pass_day()
  }

  expect season.score() < 40
  expect season.mountain.meadows.any(meadow => meadow.next_vigor() < 100)
}

test "her record is 16 for calves and 6 for meadows in the first six, and 27 in the second" {
  hers = record(each(1, 6))
  expect [1, 2, 3, 4, 5, 6].map(year => hers.by(year).total()) == [1, 3, 6, 10, 12, 22]
  expect (hers.calves(), hers.meadows()) == (16, 6)
  expect record(each(7, 12)).total() == 27
}
