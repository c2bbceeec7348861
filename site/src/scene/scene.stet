// The picture of the mountain, in layers from back to front.
import ../game
import ../rules/route { Camp, Ford, leg_from }
import ../rules/year { spring_of }
import ../words
import ./geometry { place_of }
import ./land { Backdrop, Land }
import ./pasture { Pasture, Signpost }
import ./river { FordMarker, River }
import ./scenery { Scenery }
import ./skies { Skies }
import ./trail
import ./yaks { Yaks }

// A phone shows only this much of the picture's width. scene.css has the same number.
const phone_width = 625.0

// How far to slide the picture on a phone, as a percentage, to show this camp and the next.
fn pan(camp: Camp) -> F64 {
  middle = (place_of(camp).x + place_of(leg_from(camp)?.to else camp).x) / 2.0
  (middle - phone_width / 2.0).clamp(0.0, 1000.0 - phone_width) / -10.0
}

pub view Scene() {
  live mountain = game.season.mountain
  live best = @mountain.best_camp()

  <div class="scene">
    <svg
      viewBox="0 0 1000 620"
      role="img"
      aria-label="The mountain. The best grass is at {@best.title}."
      style.--pan="{pan(game.season.herd.camp)}%"
    >
      <Backdrop/>
      <Land mountain={@mountain}/>
      <polyline class="trail" points={trail.outline}/>
      <River mountain={@mountain}/>
      <polyline class="footsteps" points={trail.outline}/>
      <Scenery is_in_leaf={@mountain.meadow(:birch).age > 0}/>
      for camp in Camp.all {
        <Pasture camp={camp} meadow={@mountain.meadow(camp)} is_best={camp == @best}/>
      }
      <Skies weather={game.season.today()}/>
      for camp in Camp.all { <Signpost camp={camp} is_best={camp == @best}/> }
      for ford in Ford.all { <FordMarker ford={ford} mountain={@mountain}/> }
      <Yaks/>
    </svg>
    <div class="calendar">
      <p class="date">{words.date(game.season.day())}</p>
      <p class="year">"Year {game.season.year} · {spring_of(game.season.year).title}"</p>
      if game.has_begun and not game.is_playing and not game.season.is_over() {
        <p><b>"Paused"</b></p>
      }
    </div>
  </div>
}
