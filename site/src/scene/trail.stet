// The trail through the picture. A distance along it is counted in camps, so 2.5 is halfway from
// the third camp to the fourth.
import ../rules/route { Camp, leg_from }
import ../rules/season { Season }
import ./geometry { Point, place_of }

// On a leg that has a ford, the first bend is the near bank.
const bends: List<[(F64, F64); 3]> = [
  [(360.0, 548.0), (300.0, 505.0), (215.0, 462.0)],
  [(510.0, 432.0), (600.0, 436.0), (660.0, 424.0)],
  [(880.0, 424.0), (962.0, 384.0), (950.0, 342.0)],
  [(696.0, 322.0), (590.0, 320.0), (565.0, 276.0)],
  [(590.0, 238.0), (670.0, 224.0), (740.0, 234.0)],
  [(880.0, 196.0), (790.0, 178.0), (730.0, 148.0)],
]

const points_a_leg = 4.0
const near_bank = 1.0 / points_a_leg
const points = trail_points()

fn trail_points() -> List<Point> {
  var all = List<Point>()
  for camp in Camp.all {
    all.push(place_of(camp))
    for (x, y) in bends.get(Int(camp)) else continue { all.push(Point { x, y }) }
  }

  all
}

// The trail is a Catmull-Rom spline, which passes smoothly through every camp and bend.
pub fn point_at(distance: F64) -> Point {
  last = points.size - 1
  along = (distance * points_a_leg).clamp(0.0, F64(last))
  index = along.floor().to_int_clamped(0, last - 1)
  (a, b, c, d) =
    (points[max(0, index - 1)], points[index], points[index + 1], points[min(last, index + 2)])
  t = along - F64(index)
  Point { x: spline(a.x, b.x, c.x, d.x, t), y: spline(a.y, b.y, c.y, d.y, t) }
}

fn spline(a: F64, b: F64, c: F64, d: F64, t: F64) -> F64 {
  b + 0.5 * t * (c - a + t * (2.0 * a - 5.0 * b + 4.0 * c - d + t * (3.0 * (b - c) + d - a)))
}

pub fn is_leftward(distance: F64) -> Bool {
  point_at(distance + 0.01).x < point_at(distance - 0.01).x
}

pub const outline = List
  .filled_by(bends.size * 32 + 1, step => {
    at = point_at(F64(step) / 32.0)
    "{at.x.to_fixed(1)},{at.y.to_fixed(1)}"
  })
  .join(" ")

// How far along the herd is, once this much of today has gone.
pub fn distance_of(season: Season, time_of_day: F64) -> F64 {
  (herd, time) = (season.herd, F64(season.day()) + time_of_day)
  F64(Int(herd.camp)) + match herd.stage {
    :walking(start) if leg_from(herd.camp) is some(leg) => {
      has_waited = start > 0 and season.diary[start - 1].stage == :waiting_at_ford
      from = if has_waited { near_bank } else { 0.0 }
      from + (1.0 - from) * (time - F64(start)) / F64(leg.days)
    }
    :waiting_at_ford => near_bank
    else => 0.0
  }
}

test "the trail passes through every camp" (camp: Camp) {
  at = point_at(F64(Int(camp)))
  expect at.x.is_near(place_of(camp).x, 0.001) and at.y.is_near(place_of(camp).y, 0.001)
}
