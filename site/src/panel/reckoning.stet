// How six springs compare with Grandmother's record.
import fields
import extra/data_table { column }

import ../game
import ../rules/flags { Flags, Tally, first_of_six }
import ../standings
import ../words

data Row { source: Text, yours: Text, hers: Text }
pub Row is fields.Fields

fn calves_in(spring: Flags?) -> Text { spring.map(won => "{won.calves}") else "not counted" }

fn rows_of(first_year: Int, yours: Tally, hers: Tally) -> List<Row> {
  years = List.filled_by(yours.springs.size, i => Row {
    source: "Year {first_year + i} calves",
    yours: calves_in(yours.springs[i]),
    hers: calves_in(hers.springs[i]),
  })

  years + [
    Row { source: "All strong calves", yours: "{yours.calves()}", hers: "{hers.calves()}" },
    Row { source: "Meadows left whole", yours: "{yours.meadows()}", hers: "{hers.meadows()}" },
  ]
}

pub view Reckoning() {
  live verdict = standings.tally.against(standings.record)
  live rows = rows_of(first_of_six(game.season.year), standings.tally, standings.record)
  live columns = [
    column("source", "Flags for", sortable: false),
    column("yours", "You", sortable: false, numeric: true),
    column("hers", "Grandmother", sortable: false, numeric: true),
  ]
  live table = data_table.table(@rows, row => row.source, @columns)

  <section class="sheet reckoning" class.won={@verdict == :beat}>
    <p class="eyebrow">"The reckoning · {words.six(game.season.year)}"</p>
    <h2 tabindex="-1" autofocus>
      "You {words.verdict(@verdict)} Grandmother's record"
      if @verdict == :beat { "!" }
    </h2>
    if @verdict == :beat {
      <p class="cheer">
        "She ties your flags above her own, and the whole valley comes up to see."
      </p>
    }
    <p class="count"><b>"{standings.tally.total()}"</b>"Your flags"</p>
    <p class="count hers"><b>"{standings.record.total()}"</b>"Hers, when she was young"</p>
    <data_table.Table table={@table} label="The reckoning" cards={false} class="tallies"/>
    if standings.tally.not_counted() > 0 {
      <p class="note">{words.not_counted(standings.tally.not_counted())}</p>
    }
    if not standings.is_kept {
      <p class="note">"This counts the result that stands, and not the one below."</p>
    }
  </section>
}
