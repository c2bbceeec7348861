// The picture of the mountain, in layers from back to front.
import ../game
import ../rules/route { Camp }
import ./land { Backdrop, Land }
import ./pasture { Pasture, Signpost }

pub view Scene() {
  live mountain = game.season.mountain
  live best = @mountain.best_camp()

  <svg
    viewBox="0 0 1000 620"
    role="img"
    aria-label="The mountain. The best grass is at {@best.title}."
  >
    <Backdrop/>
    <Land mountain={@mountain}/>
    for camp in Camp.all {
      <Pasture camp={camp} meadow={@mountain.meadow(camp)} is_best={camp == @best}/>
    }
    for camp in Camp.all { <Signpost camp={camp} is_best={camp == @best}/> }
  </svg>
}
