import ./meadow { Percent, Vigor }

type Printable = u8 where 32 <= it < 127
type Damage = cut_short | lose_a_byte | change_a_byte(Printable)
type FewYears = List<(Percent, Vigor)> where it.size <= 4

test "wherever a save is damaged, the years before are read, and a loss never passes as whole" (
  figures: FewYears,
  damage: Damage,
) {
  years = figures.map(((score, vigor)) => {
    Outcome { score, rival_score: 100 - score, vigors: List.filled(7, vigor) }
  })

  text = json.encode(History { years })
  expect read_save(text) == Reading { history: History { years }, is_whole: true }
  for at in 0..text.size {
    (before, after) = (text[..at], text[at + 1..])
    reading = read_save(match damage {
      :cut_short => "{before}"
      :lose_a_byte => before + after
      :change_a_byte(byte) => "{before}{Char(byte)}{after}"
    })

    untouched = min(years.size, before.bytes.count(byte => byte == '}'))
    expect reading.history.years.size >= untouched
    expect reading.history.years[..untouched] == years[..untouched]
    if reading.is_whole { expect reading.history.years.size == years.size }
  }
}

test "a damaged save is read even if it has been spaced out by hand" {
  year = `{ "score": 70, "rival_score": 81, "vigors": [55, 100, 100, 100, 100, 100, 100] }`
  reading = read_save("\{\n  \"years\": [\n  {year} ,\n  {year},\n  oops\n  ]\n}")
  expect reading.history.years.size == 2 and not reading.is_whole
}

test "JSON that isn't a save counts as damaged" {
  expect not read_save(each("", "\{}", "null", "7", `{"years":null}`, `{"years":7}`)).is_whole
}
