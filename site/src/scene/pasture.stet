// A meadow as it's drawn on the mountain, with a tuft for each 400 mouthfuls that are standing.
import ../colors
import ../rules/meadow { Meadow }
import ../rules/route { Camp }
import ./geometry { place_of, scatter }

const mouthfuls_a_tuft = 400
const most_tufts = 60
const terrace = "M-98 4C-96 -14 -56 -25 -8 -24S88 -20 97 -4 62 24 6 24-100 20-98 4Z"

fn tufts(meadow: Meadow) -> Text {
  count = min(most_tufts, meadow.standing().ceil_div(mouthfuls_a_tuft))
  strew(count, "l-3 -5m3 5v-7m0 7l3 -5")
}

fn strew(count: Int, shape: Str) -> Text {
  var path = ""
  for n in 0..count {
    at = scatter(n, 86.0, 19.0)
    path.add("M{at.x.to_fixed(0)} {at.y.to_fixed(0)}{shape}")
  }

  path
}

pub view Pasture(camp: Camp, meadow: Meadow, is_best: Bool) {
  at = place_of(camp)
  color = colors.grass(meadow)

  <g class="pasture {camp.name}" class.best={is_best} transform="translate({at.x} {at.y})">
    <path class="bank" d={terrace} transform="translate(2 6)"/>
    <path
      class="turf"
      d={terrace}
      fill="hsl({color.hue} {color.saturation}% {color.lightness + 6}%)"
    />
    <path
      class="scars"
      d={strew(min(20, meadow.overgrazed_days + (100 - meadow.vigor) / 4), "m-5 0h10")}
    />
    <path class="drift" d={terrace} style.scale="{min(1.0, F64(meadow.snow) / 90.0).sqrt()}"/>
    <path
      class="tufts"
      d={tufts(meadow)}
      stroke="hsl({color.hue} {color.saturation}% {color.lightness - 16}%)"
    />
    <path
      class="flowers"
      class.open={meadow.growth() is :tender | :ripening}
      d={strew(18, "m5 -2h0.1")}
    />
  </g>
}

pub view Signpost(camp: Camp, is_best: Bool) {
  at = place_of(camp)
  width = F64(camp.title.size) * 7.0 + (if is_best { 36.0 } else { 20.0 })

  <g class="signpost" class.best={is_best} transform="translate({at.x} {at.y + 39.0})">
    <rect x={-width / 2.0} y="-10" width={width} height="20" rx="10"/>
    <text y="4.5">
      if is_best { "★ {camp.title}" } else { {camp.title} }
    </text>
  </g>
}
