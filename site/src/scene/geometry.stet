// Where things are in the picture of the mountain, which is 1000 units wide and 620 high.
import ../rules/mountain { Mountain }
import ../rules/route { Camp, leg_from }

const lasting_snow = 5280

pub data Point { x: F64, y: F64 }

// The river divides the mountain into a flank in the sun and a flank in the shade.
pub const sunny_flank: List<Camp> = [:home, :juniper, :poppy, :sky]
pub const shady_flank: List<Camp> = [:home, :birch, :marmot, :raven]

pub fn y_of(height: Int) -> F64 { 566.0 - F64(height - 3400) * 0.255 }

table x_of(camp: Camp) -> F64 {
  :home    => 190.0
  :juniper => 345.0
  :birch   => 745.0
  :marmot  => 850.0
  :poppy   => 485.0
  :raven   => 830.0
  :sky     => 610.0
}

pub fn place_of(camp: Camp) -> Point { Point { x: x_of(camp), y: y_of(camp.height) } }

// A phone's square picture shows only this much of the width. app.css has the same number.
pub const phone_width = 625.0

// Where that part starts, so that it shows this camp and the next.
pub fn phone_left(camp: Camp) -> F64 {
  middle = (x_of(camp) + x_of(leg_from(camp)?.to else camp)) / 2.0
  (middle - phone_width / 2.0).clamp(0.0, 1000.0 - phone_width)
}

// The height where a flank's snow begins. That's below its lowest snowy meadow, by more if the snow
// there is deep, but always above the bare meadow beneath.
pub fn snowline(mountain: Mountain, flank: [Camp]) -> Int {
  var floor = 3000
  for camp in flank {
    snow = mountain.meadow(camp).snow
    if snow > 0 { return max(floor, camp.height - 20 - snow * 3 / 2) }
    floor = camp.height + 150
  }

  min(lasting_snow, floor + 15 * mountain.meadow(flank[flank.size - 1]).age)
}

// The nth of a run of points that fill an ellipse evenly, however many of them are used.
pub fn scatter(n: Int, width: F64, height: F64) -> Point {
  angle = F64(n) * 3.58
  distance = (F64(n) * 0.755 + 0.5).floor_mod(1.0).sqrt()
  Point { x: angle.cos() * distance * width, y: angle.sin() * distance * height }
}
