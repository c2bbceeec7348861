import ./meadow { Percent, Vigor }

type Printable = u8 where 32 <= it < 127
type Damage = cut_short | lose_a_byte | change_a_byte(Printable)
type FewYears = List<(Percent, CalfCount?, Vigor)> where it.size <= 4

test "wherever a save is damaged, the years before are read, and a loss never passes as whole" (
  figures: FewYears,
  damage: Damage,
) {
  years = figures.map(((score, strong_calves, vigor)) => {
    Outcome { score, rival_score: 100 - score, strong_calves, vigors: List.filled(7, vigor) }
  })

  text = json.encode(History { years })
  expect read_save(text) == Reading { history: History { years }, is_whole: true }
  for at in 0..text.size {
    (before, after) = (text[..at], text[at + 1..])
    reading = read_save(match damage {
      :cut_short => "{before}"
      :lose_a_byte => before + after
      :change_a_byte(byte) => "{before}{Char(byte)}{after}"
    })

    untouched = min(years.size, before.bytes.count(byte => byte == '}'))
    expect reading.history.years.size >= untouched
    expect reading.history.years[..untouched] == years[..untouched]
    for i, year in reading.history.years {
      expect (year.strong_calves is none) == (years[i].strong_calves is none)
    }

    if reading.is_whole { expect reading.history.years.size == years.size }
  }
}

test "a damaged save is read even if it has been spaced out by hand" {
  year = `{ "score": 70, "rival_score": 81, "vigors": [55, 100, 100, 100, 100, 100, 100] }`
  reading = read_save("\{\n  \"years\": [\n  {year} ,\n  {year},\n  oops\n  ]\n}")
  expect reading.history.years.size == 2 and not reading.is_whole
}

test "JSON that isn't a save counts as damaged" {
  expect not read_save(each("", "\{}", "null", "7", `{"years":null}`, `{"years":7}`)).is_whole
}

test "a six's tally has its own years' calves, and the whole meadows of its last year alone" {
  counts: List<CalfCount?> = [none, 1, 4, 0, 2, 3, 4]
  years = counts.map(strong_calves => {
    Outcome { score: 70, rival_score: 81, strong_calves, vigors: [100, 99, 100, 40, 55, 70, 85] }
  })

  tallies = [1, 6, 7, 12, 13].map(year => History { years }.tally(year))
  expect tallies.map(tally => (tally.springs.size, tally.calves(), tally.meadows(), tally.total()))
    == [(6, 10, 2, 12), (6, 10, 2, 12), (1, 4, 0, 4), (1, 4, 0, 4), (0, 0, 0, 0)]
}

test "a sixth year from before there were flags wins none for its meadows" {
  outcome = Outcome { score: 70, rival_score: 81, vigors: full_vigor }
  expect History { years: List.filled(6, outcome) }.tally(6).total() == 0
}

test "a replay replaces the earlier result unasked just when neither its score nor its flags fall" {
  // Leaving at once for Juniper Bank scores 31%, and raises one strong calf.
  var season = Season(1, full_vigor)
  season.move_on()
  while not season.is_over() { season.pass_day() }
  strong_calves: CalfCount? = each(none, 0, 1, 2)
  earlier = Outcome { score: each(30, 31, 32), rival_score: 82, strong_calves, vigors: full_vigor }
  var history = History { years: [earlier] }
  history.keep(season, season, earlier)
  expect (history.years[0] == earlier) == (earlier.score == 32 or strong_calves == 2)
}
