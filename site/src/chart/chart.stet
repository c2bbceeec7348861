// The season so far: the green wave climbing the meadows, and the herd's line in pursuit.
import ../colors
import ../game
import ../rules/herd { Calf }
import ../rules/route { Camp }
import ../rules/season { Entry }
import ../rules/strength { milk_days, milk_of }
import ../rules/weather { season_days }
import ../words { date, season_months }
import ./lines { bars, best_line, herd_line, row_height, row_top }

const height = Camp.all.size * row_height

fn percent_of_season(days: Int) -> F64 { F64(days * 100) / F64(season_days) }

pub view Chart() {
  live diary = game.season.diary

  <section class="sheet chart">
    <header>
      <h2>
        if @diary.is_empty() {
          "Your season will be charted here"
        } else {
          "{game.season.score()}% of the best grazing"
        }
      </h2>
      <p class="legend">
        <span class="key-best">"Best grass"</span>
        <span class="key-herd">"Your herd"</span>
        if game.season.is_over() { <span class="key-rival">"Grandmother"</span> }
      </p>
    </header>
    <div class="plot">
      <div class="names">
        for camp in reverse Camp.all { <span>{camp.title}</span> }
      </div>
      <svg
        class="route"
        viewBox="0 0 {season_days} {height}"
        preserveAspectRatio="none"
        role="img"
        aria-label="Where the herd and the best grass were on each day"
      >
        for day, entry in @diary key day { <Day day={day} entry={entry}/> }
        for camp in Camp.all { <path class="grid" d="M0 {row_top(camp)}H{season_days}"/> }
        for month in season_months { <path class="grid" d="M{month.first_day} 0V{height}"/> }
        <polyline class="best-line" points={best_line(@diary)}/>
        if game.season.is_over() {
          <polyline class="rival-line" points={herd_line(game.rival.diary)}/>
        }
        <polyline class="herd-line" points={herd_line(@diary)}/>
      </svg>
      <div class="names">"Nourishment"</div>
      <svg
        class="meals"
        viewBox="0 0 {season_days} 100"
        preserveAspectRatio="none"
        role="img"
        aria-label="How well the herd ate on each day"
      >
        <path class="best-meals" d={bars(@diary.map(entry => entry.best_nourishment))}/>
        <path class="herd-meals" d={bars(@diary.map(entry => entry.nourishment))}/>
      </svg>
      <div class="names">"On milk"</div>
      <div class="milk">
        for calf in game.season.herd.calves { <MilkDays calf={calf}/> }
      </div>
      <div class="months">
        for month in season_months {
          <span style.left="{percent_of_season(month.first_day)}%">{month.title}</span>
        }
      </div>
    </div>
  </section>
}

view MilkDays(calf: Calf) {
  state = milk_of(calf, game.season.diary).state()
  days = "{date(calf.birthday)} to {date(calf.birthday + milk_days - 1)}"

  <div
    class="is-{state.name}"
    role="img"
    aria-label="{calf.name} is on milk from {days}"
    style.margin-left="{percent_of_season(calf.birthday)}%"
    style.width="{percent_of_season(milk_days)}%"
  >
    {calf.name}
  </div>
}

view Day(day: Int, entry: Entry) {
  for camp in Camp.all {
    color = colors.ground(entry.meadows[Int(camp)])
    <rect
      x={day}
      y={row_top(camp)}
      width="1"
      height={row_height}
      fill="hsl({color.hue} {color.saturation}% {color.lightness * 3 / 5 + 36}%)"
    />
  }
}
