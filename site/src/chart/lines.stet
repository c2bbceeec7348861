// The shapes in the season's chart, where a day is one unit wide and each camp has a row.
import ../rules/route { Camp, leg_from }
import ../rules/season { Entry }

pub const row_height = 12

pub fn row_top(camp: Camp) -> Int { (Camp.all.size - 1 - Int(camp)) * row_height }

// The herd's line is level while it's in a camp, and slopes while it climbs.
pub fn herd_line(diary: [Entry]) -> Text {
  List
    .filled_by(diary.size, day => {
      "{day},{herd_y(diary[day], day)} {day + 1},{herd_y(diary[day], day + 1)}"
    })
    .join(" ")
}

fn herd_y(entry: Entry, time: Int) -> Int {
  climbed = match entry.stage {
    :walking(start) if leg_from(entry.camp) is some(leg) => (time - start) * row_height / leg.days
    else => 0
  }

  row_top(entry.camp) + row_height / 2 - climbed
}

pub fn best_line(diary: [Entry]) -> Text {
  List
    .filled_by(diary.size, day => {
      y = row_top(diary[day].best_camp) + row_height / 2
      "{day},{y} {day + 1},{y}"
    })
    .join(" ")
}

// A bar for each day, out of a height of 100.
pub fn bars(percents: [Int]) -> Text {
  "M0 100" + percents.map(percent => "V{100 - percent}h1").join("") + "V100Z"
}
