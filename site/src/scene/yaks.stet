// The herd in the picture. It spreads out to graze, and falls into a line on the trail.
import ../clock
import ../game
import ../rules/herd { grown_yaks }
import ./geometry { Point, place_of }
import ./trail

// Where each grown yak stands in a meadow. A calf stands beside its mother.
const grazing_spots: [(F64, F64); grown_yaks] = [
  (74.0, 2.0), (44.0, 14.0), (50.0, -9.0), (4.0, 17.0), (20.0, -2.0),
  (-38.0, 15.0), (-4.0, -12.0), (-76.0, 9.0), (-18.0, 2.0), (-48.0, -3.0),
]

const gap_on_trail = 0.032

// On the trail, the calves have a line of their own, this far in front of their mothers'.
const calves_lane = 22.0

// `rank` is the animal's place in the line, and `spot` is where it grazes.
data Animal { key id: Int, rank: F64, spot: Point, is_calf: Bool }

live goal = trail.distance_of(game.season, clock.time_of_day)
live calves_born = game.season.herd.calves.count(calf => calf.is_born(game.season.day()))

// They're drawn from back to front, and the calves last, so that none is ever hidden.
live animals = List
  .filled_by(grown_yaks + @calves_born, id => animal_for(id))
  .sorted_by(it => (it.is_calf, it.spot.y))

// Where the herd is drawn, which catches up with where it is when a day is skipped.
var distance = @goal

task catch_up {
  run while @distance != @goal

  var last_frame = await Window.next_frame()
  loop {
    now = await Window.next_frame()
    gap = @goal - @distance
    is_new_season = gap < -0.5
    @distance = if is_new_season or gap.abs() < 0.001 {
      @goal
    } else {
      @distance + gap * min(1.0, (now - last_frame) / 180.0)
    }

    last_frame = now
  }
}

fn animal_for(id: Int) -> Animal {
  is_calf = id >= grown_yaks
  adult = if is_calf { 2 * (id - grown_yaks) + 1 } else { id }
  (x, y) = grazing_spots[adult]
  if is_calf {
    return Animal { id, rank: F64(adult) + 0.5, spot: Point { x: x + 19.0, y: y + 5.0 }, is_calf }
  }

  Animal { id, rank: F64(adult), spot: Point { x, y }, is_calf }
}

fn placement(animal: Animal, herd_distance: F64) -> Text {
  in_line = min(1.0, (herd_distance - herd_distance.round()).abs() * 5.0)
  along = herd_distance - animal.rank * gap_on_trail * in_line
  at = trail.point_at(along)
  x = at.x + animal.spot.x * (1.0 - in_line)
  lane = if animal.is_calf { calves_lane } else { 0.35 * animal.spot.y }
  y = at.y + animal.spot.y * (1.0 - in_line) + lane * in_line
  faces_left = if in_line > 0.1 { trail.is_leftward(along) } else { animal.id % 3 == 2 }
  size = if animal.is_calf { 0.55 } else { 0.85 }
  "translate({x.to_fixed(1)} {y.to_fixed(1)}) scale({if faces_left { -size } else { size }} {size})"
}

pub view Yaks() {
  live stage = game.season.herd.stage

  if @stage is :grazing | :waiting_for_calves { <Tent at={place_of(game.season.herd.camp)}/> }
  <g class.walking={@stage is :walking(_)} class.grazing={@stage is not :walking(_)}>
    for animal in @animals {
      <g
        class="yak coat-{animal.id % 5}"
        class.calf={animal.is_calf}
        class.leader={animal.id == 0}
        transform={placement(animal, @distance)}
      >
        <Yak has_pack={animal.id % 4 == 0 and not animal.is_calf}/>
      </g>
    }
  </g>
}

// A yak stands on the origin, and faces right.
view Yak(has_pack: Bool) {
  <ellipse class="shadow" rx="15" ry="2.5"/>
  <path class="legs" d="M-9 -8V-1M8 -8V-1"/>
  <path class="legs other" d="M-5 -8V-1M4 -8V-1"/>
  <path class="tail" d="M-12 -16Q-19 -14 -18 -4Q-13 -7 -12 -16Z"/>
  <path d="M-13 -4Q-16 -18 -7 -18Q-2 -17 2 -21Q8 -24 12 -15L12 -4 9 -6 7 -3 4 -6 2 -3 -1 -6 -3 -3 -6 -6 -8 -3 -10 -6Z"/>
  if has_pack {
    <path d="M-8 -19H1L2 -10H-8Z" fill="#c23b2b"/>
    <path d="M-8 -12.5H2" stroke="#f2b01e" stroke-width="1.5"/>
  }
  <g class="head">
    <path d="M8 -19Q16 -20 18 -14L20 -8Q17 -5 14 -7L8 -9Z"/>
    <ellipse class="muzzle" cx="18.4" cy="-8.2" rx="2.2" ry="1.8"/>
    <path class="horns" d="M13 -18Q9 -21 12 -25M16 -17.5Q21 -20 18.5 -24.5"/>
  </g>
}

view Tent(at: Point) {
  <g transform="translate({at.x - 62.0} {at.y - 16.0})">
    <path class="smoke" d="M0 -20Q-6 -28 0 -34T2 -50"/>
    <path d="M-29 1-16 -17M29 1 16 -17" stroke="#3a2f28"/>
    <path d="M-22 0-16 -14-6 -20H6L16 -14 22 0Z" fill="#3a2f28"/>
    <path d="M-16 -13H16" stroke="#e9dfc8" stroke-width="1.5"/>
    <path d="M-4 0 0 -11 4 0Z" fill="#f2b01e"/>
  </g>
}
