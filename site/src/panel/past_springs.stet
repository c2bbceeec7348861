// The scores and flags of the springs so far.
import widgets/dialog

import ../clock
import ../game
import ../rules/flags { ends_six }
import ../rules/grandmother
import ../rules/year { Year }
import ../saving/finished_years
import ../standings
import ../words

pub view PastSprings() {
  if not game.can_start_over { return }
  <section class="sheet past-springs">
    <header>
      <h2 class="eyebrow">"Your springs"</h2>
      <button class="link" on.click={await ask_to_start_over()}>"Start over"</button>
    </header>
    <ol>
      for i, outcome in finished_years.all key i {
        <li>
          <span class="badge scored" class.success={outcome.score > outcome.rival_score}>
            "Year {i + 1}: {outcome.score}%"
          </span>
          <span class="won">
            if outcome.flags(i + 1) is some(won) {
              {words.flags(won.total())}
            } else {
              "not counted"
            }
          </span>
        </li>
      }
    </ol>
    <p class="total">
      "{words.six(game.season.year)}: {words.flags(standings.tally.total())} in all"
    </p>
    for year in reverse 1..=finished_years.all.size {
      if ends_six(year) and finished_years.history.tally(year).has_reckoning() {
        <PastReckoning year={year}/>
      }
    }
  </section>
}

view PastReckoning(year: Year) {
  live yours = finished_years.history.tally(year)
  live hers = grandmother.record(year)
  live verdict = @yours.against(@hers)

  <p class="past-reckoning" class.beaten={@verdict == :beat}>
    "{words.six(year)}: you {words.verdict(@verdict)} her record, {@yours.total()} to {@hers.total()}."
    if @yours.not_counted() > 0 { " {words.not_counted(@yours.not_counted())}" }
  </p>
}

fn ask_to_start_over() {
  clock.pause()
  is_sure = await dialog.confirm(
    "Start again from the first year?",
    detail: "This spring, your scores and your flags will be forgotten, and every meadow will be whole again.",
    accept: "Forget my springs",
    is_destructive: true,
  )
  if is_sure { game.start_over() }
}
