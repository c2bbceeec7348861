// How the season went, and what it has done to the meadows.
import fields
import extra/data_table { column }

import ../game
import ../rules/flags { flags_won }
import ../rules/history { Outcome }
import ../rules/route { Camp }
import ../saving/finished_years
import ../standings
import ../words
import ./reckoning { Reckoning }
import ./strength_gauge { StrengthGauge }

data Row { meadow: Text, eaten: Int, overgrazed_days: Int, next_vigor: Int }
pub Row is fields.Fields

fn verdict(score: Int, rival_score: Int) -> Str {
  if score > rival_score { return "You've outdone Grandmother's score" }
  if score == rival_score { return "You've matched Grandmother's score" }
  if score >= rival_score - 8 { return "Grandmother nods" }
  if score >= 50 { "The spring got away from you" } else { "A lean and hungry year" }
}

expect [81, 80, 72, 71, 49].map(score => verdict(score, 80)) == [
  "You've outdone Grandmother's score",
  "You've matched Grandmother's score",
  "Grandmother nods",
  "The spring got away from you",
  "A lean and hungry year",
]

pub view Report() {
  live score = game.season.score()
  live rival_score = game.rival.score()

  if standings.is_reckoning { <Reckoning/> }
  <section class="sheet report" class.second={standings.is_reckoning}>
    <p class="eyebrow">"This spring, both on your meadows"</p>
    <h2 tabindex="-1" autofocus={not standings.is_reckoning}>{verdict(@score, @rival_score)}</h2>
    <p class="score"><b>"{@score}%"</b>"Your herd"</p>
    <p class="score rival"><b>"{@rival_score}%"</b>"Grandmother's"</p>
    if standings.earlier_result is some(earlier) { <Choice earlier={earlier} score={@score}/> }
    <button on.click={game.replay()}>"Replay this spring"</button>
    <button class="primary" on.click={game.start_next_year()}>"On to next spring"</button>
  </section>
  <Raised/>
  <Meadows/>
}

fn winnings() -> Text {
  won = words.flags(flags_won(game.season).total())
  so_far = "You have {standings.tally.total()} in this six."
  if not standings.is_kept {
    return "This spring would win {won} if it were kept. {so_far}"
  }

  if finished_years.all[game.season.year - 1].strong_calves is none {
    return "This spring was finished before there were flags, so it's not counted. {so_far}"
  }

  "This spring wins {won}. {so_far}"
}

view Raised() {
  <section class="sheet raised">
    <h3 class="eyebrow">"Calves and flags"</h3>
    <ul>
      for calf in game.season.herd.calves {
        <li><b>{calf.name}</b><StrengthGauge calf={calf}/></li>
      }
    </ul>
    <p>{winnings()}</p>
    <p>
      "When she was young, Grandmother had {standings.record.by(game.season.year).total()} by now. Her record is {standings.record.total()}."
    </p>
  </section>
}

view Choice(earlier: Outcome, score: Int) {
  worn = Camp.all
    .filter(camp => earlier.vigors[Int(camp)] < 100)
    .map(camp => "{camp.title} at {earlier.vigors[Int(camp)]}%")

  won = words.flags(flags_won(game.season).total())
  earlier_won = words.flags(earlier.flag_count(game.season.year))

  <div class="choice">
    <p>
      "This replay scored {score}% with {won}, so your earlier {earlier.score}% with {earlier_won} stands."
    </p>
    <p>
      "Next spring starts from that earlier result's meadows, "
      if worn.is_empty() { "all in full health." } else { "with {worn.join(", ")}." }
    </p>
    <button on.click={game.keep_lower_replay()}>"Keep this one instead"</button>
  </div>
}

view Meadows() {
  live rows = Camp.all.reversed().map(camp => {
    meadow = game.season.mountain.meadow(camp)
    Row {
      meadow: camp.title,
      eaten: meadow.eaten,
      overgrazed_days: meadow.overgrazed_days,
      next_vigor: meadow.next_vigor(),
    }
  })

  live vigor_heading = if standings.is_kept { "Vigor next year" } else { "Vigor if kept" }
  live columns = [
    column("meadow", "Meadow", sortable: false),
    column("eaten", "Mouthfuls eaten", sortable: false, numeric: true),
    column("overgrazed_days", "Days overgrazed", sortable: false, numeric: true),
    column("next_vigor", @vigor_heading, sortable: false, numeric: true),
  ]
  live table = data_table.table(@rows, row => row.meadow, @columns)

  <data_table.Table table={@table} label="The meadows" cards={false} class="meadows">
    view cell(row, field) {
      match field {
        "eaten" => "{row.eaten.with_commas()}"
        "next_vigor" => <b class.worn={row.next_vigor < 100}>"{row.next_vigor}%"</b>
        else => "{@table.cell_text(row, field)}"
      }
    }
  </data_table.Table>
}
