// What a new player is told, and the fuller guide behind the Help button.
import widgets/dialog
import widgets/shortcuts

import ./clock
import ./game
import ./keys
import ./rules/flags { ends_six, last_of_six }
import ./rules/meadow { tender_days }
import ./rules/mountain { safe_depth }
import ./rules/route { Camp }
import ./rules/strength { milk_days, strong_mark }
import ./rules/year { Year }
import ./standings

fn aim(year: Year, record: Int) -> Text {
  if ends_six(year) {
    return "This is the last spring of six. Each strong calf wins a flag, and so does each meadow that you leave at 100% vigor. Grandmother's record is {record}."
  }

  "Each calf that's well fed for its first {milk_days} days wins a prayer flag, and so does each meadow that's whole after year {last_of_six(year)}. Beat Grandmother's record of {record} by then."
}

pub view Welcome() {
  live worn = Camp.all.filter(camp => game.season.mountain.meadow(camp).vigor < 100)

  <section class="sheet welcome">
    <h2>
      if game.season.year == 1 {
        "Spring is climbing the mountain"
      } else {
        "Spring has come again"
      }
    </h2>
    <p>
      if game.season.year == 1 {
        "Young grass feeds a yak best. Move your herd up as each meadow turns green, and mind the calves and the fords."
      } else if @worn.is_empty() {
        "Every meadow is in full health, and there are new calves on the way."
      } else {
        "Still thin from overgrazing: {@worn.map(camp => "{camp.title}").join(", ")}."
      }
    </p>
    <p class="aim">{aim(game.season.year, standings.record.total())}</p>
    <button class="primary" autofocus on.click={game.toggle_playing()}>"Begin the season"</button>
  </section>
}

pub view Help() {
  var is_open = false

  fn open() {
    clock.pause()
    @is_open = true
  }

  <button class="ghost" on.click={open()}>"Help"</button>
  if @is_open {
    <dialog.Dialog aria-label="How to herd" style.width="40rem" on.close={@is_open = false}>
      <div class="guide">
        <h2 tabindex="-1" autofocus>"How to herd"</h2>
        <Advice/>
        <shortcuts.Sheet commands={keys.commands}/>
        <button class="primary" on.click={@is_open = false}>"Back to the herd"</button>
      </div>
    </dialog.Dialog>
  }
}

view Advice() {
  <p>
    <b>"Beat Grandmother's record. "</b>
    "Springs come in sixes. Each wins a prayer flag for every strong calf, and the sixth also wins one for every meadow that it leaves at 100% vigor. Her record is what she won in the same six springs when she was young, on her own meadows."
  </p>
  <p>
    <b>"Raise strong calves. "</b>
    "A calf lives on milk for {milk_days} days from its birth, and is strong if the herd's nourishment averages {strong_mark} over them. A day on the trail gives nothing."
  </p>
  <p>
    <b>"Follow the star. "</b>
    "It marks the best grass. First shoots are sparse and easily overgrazed, and after {tender_days} days of growth each mouthful loses goodness. The herd never goes back down."
  </p>
  <p>
    <b>"Watch the water. "</b>
    "Warm days melt snow and swell the fords. Above {safe_depth} cm, the herd waits on the bank on half rations."
  </p>
  <p>
    <b>"Plan for the calves. "</b>
    "The herd won't leave until every calf is old enough for the trail, so it can pay to climb just before a birth."
  </p>
  <p>
    <b>"Leave a third. "</b>
    "Each day that you graze a meadow past two thirds of its growth costs it vigor, and it grows less next year."
  </p>
  <p>
    <b>"Change your mind. "</b>
    "Step back takes back this morning's orders, or if there are none, goes to the morning before. It costs nothing, and works from the report too."
  </p>
  <p>
    <b>"Compare your score. "</b>
    "Grandmother also herds each spring on your meadows, and moves when she sees better grass. She never reads the forecast. Scores win no flags."
  </p>
}
