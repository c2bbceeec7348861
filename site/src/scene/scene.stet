// The picture of the mountain, in layers from back to front.
import ../clock
import ../game
import ../rules/route { Camp, Ford }
import ../rules/year { spring_of }
import ../standings
import ../words
import ./geometry { phone_left }
import ./land { Backdrop, Land }
import ./pasture { Pasture, Signpost }
import ./prayer_flags { PrayerFlags }
import ./river { FordMarker, River }
import ./scenery { Scenery }
import ./skies { Skies }
import ./trail
import ./wind_horses { WindHorses }
import ./yaks { Yaks }

pub view Scene() {
  live mountain = game.season.mountain
  live best = @mountain.best_camp()

  <div class="scene">
    <svg
      viewBox="0 0 1000 620"
      role="img"
      aria-label="The mountain. The best grass is at {@best.title}."
      style.--pan="{phone_left(game.season.herd.camp) / -10.0}%"
    >
      <Backdrop/>
      <Land mountain={@mountain}/>
      <polyline class="trail" points={trail.outline}/>
      <River mountain={@mountain}/>
      <polyline class="footsteps" points={trail.outline}/>
      <Scenery is_in_leaf={@mountain.meadow(:birch).age > 0}/>
      for camp in Camp.all {
        <Pasture camp={camp} meadow={@mountain.meadow(camp)} is_best={camp == @best}/>
      }
      <Skies weather={game.season.today()}/>
      <PrayerFlags count={standings.tally.total()}/>
      for camp in Camp.all { <Signpost camp={camp} is_best={camp == @best}/> }
      for ford in Ford.all { <FordMarker ford={ford} mountain={@mountain}/> }
      <Yaks/>
      if standings.is_reckoning and standings.tally.against(standings.record) == :beat {
        <WindHorses/>
      }
    </svg>
    <div class="calendar">
      <p class="date">{words.date(game.season.day())}</p>
      <p class="year">"Year {game.season.year} · {spring_of(game.season.year).title}"</p>
      if game.has_begun and not clock.is_playing and not game.season.is_over() {
        <p><b>"Paused"</b></p>
      }
    </div>
  </div>
}
