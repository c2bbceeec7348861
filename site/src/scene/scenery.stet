// The woods and the village, neither of which the rules know about.
import ./geometry { Point, scatter }

type Species = fir | birch | rhododendron
data Tree { species: Species, at: Point, size: F64 }

const trees = (
  grove(:fir, 46, 790.0, 566.0, 230.0, 56.0)
    + grove(:birch, 13, 830.0, 492.0, 165.0, 14.0)
    + grove(:rhododendron, 12, 720.0, 560.0, 170.0, 52.0)
    + grove(:fir, 9, 90.0, 484.0, 80.0, 16.0)
    + grove(:fir, 7, 440.0, 510.0, 55.0, 18.0)
    + grove(:fir, 5, 232.0, 404.0, 40.0, 10.0)
    + grove(:rhododendron, 5, 400.0, 596.0, 55.0, 16.0)
).sorted_by(tree => tree.at.y)

fn grove(species: Species, count: Int, x: F64, y: F64, width: F64, height: F64) -> List<Tree> {
  List.filled_by(count, n => {
    offset = scatter(n + count, width, height)
    at = Point { x: x + offset.x, y: y + offset.y }
    Tree { species, at, size: at.y / 620.0 + F64(n % 3) * 0.12 }
  })
}

pub view Scenery(is_in_leaf: Bool) {
  <g class.in-leaf={is_in_leaf}>
    for i, tree in trees key i {
      <g transform="translate({tree.at.x} {tree.at.y}) scale({tree.size})">
        <Plant species={tree.species}/>
      </g>
    }
  </g>
  <House x={96.0} y={540.0}/>
  <House x={40.0} y={556.0}/>
  <House x={58.0} y={604.0}/>
}

view Plant(species: Species) {
  match species {
    :fir => {
      <path
        d="M0 -38-7 -24H-4L-10 -13H-6L-13 -2H-1.5V2H1.5V-2H13L6 -13H10L4 -24H7Z"
        fill="#35604a"
      />
      <path d="M0 -38V-2H13L6 -13H10L4 -24H7Z" fill="#24483c"/>
    }
    :birch => {
      <ellipse class="leaves" cy="-22" rx="10" ry="14" fill="#9cc45a"/>
      <path d="M0 0V-28M0 -12-6 -21M0 -16 6 -25" stroke="#f1ece0" stroke-width="1.6"/>
    }
    :rhododendron => {
      <path d="M-15 0Q-18 -12 -7 -13Q0 -21 8 -13Q18 -12 15 0Z" fill="#47703f"/>
      <path
        class="leaves"
        d="M-10 -6h.1M-4 -12h.1M1 -5h.1M5 -12h.1M11 -6h.1"
        stroke="#f0708f"
        stroke-width="5"
        stroke-linecap="round"
      />
    }
  }
}

view House(x: F64, y: F64) {
  <g transform="translate({x} {y})">
    <path d="M-22 0-19 -28H19L22 0Z" fill="#f7f0df"/>
    <path d="M10 0 9 -28H19L22 0Z" fill="#d6cbb4"/>
    <path d="M-21 -28H21" stroke="#8c2f25" stroke-width="5"/>
    <path d="M-14 -21h5v6h-5ZM-1 -21h5v6h-5ZM-8 0v-10h7V0Z" fill="#3a2f28"/>
  </g>
}
