// The colors of a meadow and of the flags, which the mountain, the cards and the chart all share.
import ./rules/meadow { Meadow }

pub data Color { hue: Int, saturation: Int, lightness: Int }

pub const snow = Color { hue: 208, saturation: 50, lightness: 94 }
const earth = Color { hue: 32, saturation: 28, lightness: 48 }
const green = Color { hue: 106, saturation: 52, lightness: 44 }
const straw = Color { hue: 46, saturation: 48, lightness: 66 }

pub const flag_colors: List<Literal> = ["#2f6fd0", "#ffffff", "#d63b2f", "#2f9b52", "#f2b01e"]

fn blend(from: Color, to: Color, percent: Int) -> Color {
  Color {
    hue: from.hue + (to.hue - from.hue) * percent / 100,
    saturation: from.saturation + (to.saturation - from.saturation) * percent / 100,
    lightness: from.lightness + (to.lightness - from.lightness) * percent / 100,
  }
}

// Earth turns green as the grass sprouts, and fades to straw as it ages.
pub fn grass(meadow: Meadow) -> Color {
  if meadow.quality() == 100 { return blend(earth, green, meadow.richness()) }
  blend(straw, green, (meadow.quality() - 25) * 100 / 75)
}

pub fn ground(meadow: Meadow) -> Color {
  if meadow.growth() == :snowbound { snow } else { grass(meadow) }
}
