// The river, which widens as it deepens, and a marker at each of its fords.
import ../rules/mountain { Mountain }
import ../rules/route { Ford }
import ./geometry { Point }
import ./sign { Sign }

const upper_reach = "M668 272C660 292 656 306 646 320S612 350 598 372"

const lower_reach =
  "M598 372C584 394 564 404 560 430S562 466 548 490 508 524 500 550 492 600 478 630"

pub view River(mountain: Mountain) {
  <Reach course={upper_reach} depth={mountain.depth(:stony)} is_safe={mountain.is_safe(:stony)}/>
  <Reach course={lower_reach} depth={mountain.depth(:willow)} is_safe={mountain.is_safe(:willow)}/>
  <path class="tarn" d="M636 268C640 256 668 252 692 258S704 274 680 278 632 280 636 268Z"/>
  <path class="glint" d="M652 265h18m6 5h12"/>
}

view Reach(course: Str, depth: Int, is_safe: Bool) {
  width = 2.0 + F64(min(depth, 130)) / 4.0

  <g class="reach" class.flooded={not is_safe}>
    <path class="water" d={course} stroke-width={width}/>
    <path class="foam" d={course} transform="translate(-2.5 0)"/>
    <path class="foam other" d={course} transform="translate(3 0)"/>
  </g>
}

const marker_width = 68.0

table marker_place(ford: Ford) -> Point {
  :willow => Point { x: 606.0, y: 468.0 }
  :stony  => Point { x: 556.0, y: 348.0 }
}

pub view FordMarker(ford: Ford, mountain: Mountain) {
  <Sign at={marker_place(ford)} width={marker_width}>
    <g class="ford-marker" class.unsafe={not mountain.is_safe(ford)}>
      <rect x={-marker_width / 2.0} y="-9" width={marker_width} height="18" rx="4"/>
      <text y="4">
        "{if mountain.is_safe(ford) { "≈" } else { "✕" }} {mountain.depth(ford)} cm"
      </text>
    </g>
  </Sign>
}
