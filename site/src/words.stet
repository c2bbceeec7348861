// The words that the page uses for what's in the rules.
import ./rules/flags { Verdict, first_of_six, last_of_six }
import ./rules/meadow { Growth }
import ./rules/thaw { Slope }
import ./rules/weather { season_days }
import ./rules/year { Year }

pub table Month | title: Str | first_day: Int {
  april         | "April"    | 0
  may           | "May"      | 30
  june          | "June"     | 61
  july          | "July"     | 91
  august        | "August"   | 122
}

// The season ends in July, but a climb that starts on its last day is due in August.
pub const season_months = Month.all.filter(month => month.first_day < season_days)

pub fn date(day: Int) -> Text {
  month = Month.all.last_where(it => it.first_day <= day) else Month.april
  "{day - month.first_day + 1} {month.title}"
}

expect [0, 29, 30, 61, 119].map(day => date(day))
  == ["1 April", "30 April", "1 May", "1 June", "29 July"]

expect [60, 90, 91, 121, 122].map(day => date(day))
  == ["31 May", "30 June", "1 July", "31 July", "1 August"]

pub fn short_date(day: Int) -> Text {
  (number, month) = date(day).cut(' ')
  "{number} {(month else "").first_bytes(3)}"
}

pub fn degrees(tenths: Int) -> Text { "{(tenths + 5).floor_div(10)}°" }

expect [-16, -4, 14, 15].map(tenths => degrees(tenths)) == ["-2°", "0°", "1°", "2°"]

pub fn flags(count: Int) -> Text { count.with_noun("flag", "flags") }

pub fn six(year: Year) -> Text { "Years {first_of_six(year)} to {last_of_six(year)}" }

expect [1, 6, 7].map(year => six(year)) == ["Years 1 to 6", "Years 1 to 6", "Years 7 to 12"]

pub table verdict(outcome: Verdict) -> Str {
  :beat       => "beat"
  :matched    => "matched"
  :fell_short => "fell short of"
}

pub fn not_counted(springs: Int) -> Text {
  "{springs.with_noun("spring wasn't", "springs weren't")} counted."
}

pub table growth(stage: Growth) -> Str {
  :snowbound => "Under snow"
  :bare      => "Bare earth"
  :sprouting => "First shoots"
  :tender    => "Tender grass"
  :ripening  => "Ripening"
  :coarse    => "Gone coarse"
}

pub table slope(facing: Slope) -> Str {
  :sunny => "sunny slope"
  :level => "level ground"
  :shady => "shady slope"
}
