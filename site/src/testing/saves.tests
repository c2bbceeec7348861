// Saves for tests to open. They're written out here, and never by the page's own encoder, so a
// change to that can't change what the tests take a save to be.
import test_tabs { BrowserTab, open_blank_tab }

import ./playing { day_of, is_among }

const whole: List<Int> = [100, 100, 100, 100, 100, 100, 100]

fn quoted(word: Str) -> Text { `"` + word + `"` }

fn list(items: [Text]) -> Text { "[" + items.join(",") + "]" }

fn numbers(values: [Int]) -> Text { list(values.map(value => "{value}")) }

// A field that's none is left out.
fn object(fields: [(Text, Text?)]) -> Text {
  `{` + fields.filter_map(((name, value)) => "{quoted(name)}:{try value}").join(",") + `}`
}

// A finished year, with the vigors that it left from the valley up.
pub fn year(
  strong_calves: Int?,
  score: Int = 70,
  rival_score: Int = 81,
  vigors: [Int] = whole,
) -> Text {
  object([
    ("score", "{score}"),
    ("rival_score", "{rival_score}"),
    ("strong_calves", strong_calves.map(count => "{count}")),
    ("vigors", numbers(vigors)),
  ])
}

// A year as it was saved before there were flags, which isn't counted.
pub fn old_year(score: Int = 70, rival_score: Int = 81, vigors: [Int] = whole) -> Text {
  year(none, score: score, rival_score: rival_score, vigors: vigors)
}

// What's stored under "springs".
pub fn years(finished: [Text]) -> Text { object([("years", list(finished))]) }

// What's stored under "spring", for one on whole meadows. `moves` and `until` are as for `play`.
pub fn spring(
  moves: Str,
  until: Str = "30 July",
  year: Int = 1,
  replaces: Text? = none,
  starts_clock: Bool = false,
) -> Text {
  var steps = List<Text>()
  if starts_clock { steps.push("start_clock") }
  for day in 0..day_of(until) {
    if is_among(day, moves) { steps.push("move_or_stay") }
    steps.push("next_day")
  }

  object([
    ("year", "{year}"),
    ("vigors", numbers(whole)),
    ("replaces", replaces),
    ("steps", list(steps.map(step => quoted(step)))),
  ])
}

expect years([old_year(vigors: [55]), year(4, score: 90, vigors: [40])])
  == `{"years":[{"score":70,"rival_score":81,"vigors":[55]},`
    + `{"score":90,"rival_score":81,"strong_calves":4,"vigors":[40]}]}`

expect spring("2 April", until: "3 April", replaces: `{}`, starts_clock: true)
  == `{"year":1,"vigors":[100,100,100,100,100,100,100],"replaces":{},`
    + `"steps":["start_clock","next_day","move_or_stay","next_day"]}`

// Loads the page in a blank tab, with just these saves.
pub fn visit_with(tab: BrowserTab, years: Str? = none, spring: Str? = none) {
  tab.store(:local, "springs", years)
  tab.store(:local, "spring", spring)
  tab.visit("/")
}

pub fn open_with(years: Str? = none, spring: Str? = none) -> BrowserTab {
  tab = open_blank_tab()
  visit_with(tab, years: years, spring: spring)
  tab
}

// Opens the page after years that raised this many strong calves, and left every meadow whole.
pub fn open_after(strong_calves: [Int]) -> BrowserTab {
  open_with(years: years(strong_calves.map(count => year(count))))
}

// Opens the page on this year, with these vigors. All the years before it are from before there
// were flags.
pub fn open_old_save_in(year: Int, vigors: [Int] = whole) -> BrowserTab {
  open_with(years: years(List.filled(year - 1, old_year(vigors: vigors))))
}
