// A label in the picture. A phone hides it unless all of it is in view.
import ../game
import ./geometry { Point, phone_left, phone_width }

pub view Sign(at: Point, width: F64, children: view()) {
  live left = at.x - width / 2.0 - phone_left(game.season.herd.camp)

  <g
    class="sign"
    class.cut={@left < 0.0 or @left + width > phone_width}
    transform="translate({at.x} {at.y})"
  >
    children()
  </g>
}
