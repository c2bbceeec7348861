import ../rules/mountain { full_vigor }
import ../rules/route { Camp }

// Keeps the order until the herd leaves, and words the line from what really happened.
fn line_due(season: Season) -> Text {
  var later = copy season
  while later.herd.is_waiting() {
    expect not later.is_over()
    later.pass_day()
  }

  leaves = words.date(later.day())
  waited = later.diary[season.day()..].find_where(entry => entry.stage == :waiting_at_ford)
    else return "Waiting for the calves, who can go on {leaves}."
  starts = words.date(season.day() + waited)
  "Waiting for the calves. Half rations start on {starts}, and the herd leaves on {leaves}."
}

test "at any camp, on any day, a wait for the calves warns just when half rations would follow" {
  set_time_limit(120s)
  (year, camp) = (each(1..=24), each(Camp.home, :juniper, :birch, :marmot, :poppy, :raven))
  var season = Season(year, full_vigor)
  while season.herd.camp != camp {
    season.move_on()
    season.pass_day()
  }

  while not season.is_over() {
    var ordered = copy season
    ordered.move_on()
    if ordered.herd.stage == :waiting_for_calves { expect status(ordered) == line_due(ordered) }
    season.pass_day()
  }
}
