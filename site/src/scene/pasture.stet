// A meadow as it's drawn on the mountain, with a tuft for each 400 mouthfuls that are standing.
import ../colors
import ../rules/meadow { Meadow }
import ../rules/route { Camp }
import ./geometry { Point, place_of, scatter }
import ./sign { Sign }

const mouthfuls_a_tuft = 400
const most_tufts = 60
const covering_snow = 90

const terrace = "M-108 6Q-104 -8 -84 -12Q-74 -26 -36 -23Q-6 -31 28 -24Q70 -26 84 -12Q110 -6 104 5"
  + "Q92 18 62 19Q36 28 -4 24Q-44 28 -70 18Q-98 18 -108 6Z"

fn tufts(meadow: Meadow) -> Text {
  count = min(most_tufts, meadow.standing().ceil_div(mouthfuls_a_tuft))
  strew(count, "l-3 -5m3 5v-7m0 7l3 -5")
}

fn strew(count: Int, shape: Str) -> Text {
  var path = ""
  for n in 0..count {
    at = scatter(n, 86.0, 19.0)
    path.add("M{at.x.to_fixed(0)} {at.y.to_fixed(0)}{shape}")
  }

  path
}

pub view Pasture(camp: Camp, meadow: Meadow, is_best: Bool) {
  at = place_of(camp)
  color = colors.grass(meadow)

  <g
    class="pasture {camp.name}"
    class.buried={meadow.snow >= covering_snow}
    class.best={is_best}
    transform="translate({at.x} {at.y})"
  >
    <path class="bank" d={terrace} transform="translate(2 6)"/>
    <path
      class="turf"
      d={terrace}
      fill="hsl({color.hue} {color.saturation}% {color.lightness + 6}%)"
    />
    <path
      class="scars"
      d={strew(min(20, meadow.overgrazed_days + (100 - meadow.vigor).ceil_div(4)), "m-5 0h10")}
    />
    <path
      class="drift"
      d={terrace}
      style.scale="{min(1.0, F64(meadow.snow) / F64(covering_snow)).sqrt()}"
    />
    <path
      class="tufts"
      d={tufts(meadow)}
      stroke="hsl({color.hue} {color.saturation}% {color.lightness - 16}%)"
    />
    <path
      class="flowers"
      class.open={meadow.growth() is :tender | :ripening}
      d={strew(18, "m5 -2h0.1")}
    />
  </g>
}

pub view Signpost(camp: Camp, is_best: Bool) {
  at = place_of(camp)
  width = F64(camp.title.size) * 7.0 + (if is_best { 36.0 } else { 20.0 })

  <Sign at={Point { ..at, y: at.y + 39.0 }} width={width}>
    <g class="signpost" class.best={is_best}>
      <rect x={-width / 2.0} y="-10" width={width} height="20" rx="10"/>
      <text y="4.5">
        if is_best { "★ {camp.title}" } else { {camp.title} }
      </text>
    </g>
  </Sign>
}
