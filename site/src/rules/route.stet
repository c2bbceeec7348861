// The seven camps, from the valley up, and the trail between them.
import ./thaw { Height, Site, Slope }

pub table Camp | title: Str     | height: Height | slope: Slope | peak_growth: u16 {
  home         | "Home Fields"  | 3400           | :level       | 1300
  juniper      | "Juniper Bank" | 3950           | :sunny       | 1750
  birch        | "Birch Hollow" | 4000           | :shady       | 1750
  marmot       | "Marmot Flat"  | 4350           | :level       | 1850
  poppy        | "Poppy Slope"  | 4650           | :sunny       | 1900
  raven        | "Raven Corrie" | 4700           | :shady       | 1650
  sky          | "Sky Meadow"   | 5050           | :sunny       | 2100
}

pub fn Camp.site(self) -> Site { Site { height: @height, slope: @slope } }

// A ford's depth in centimeters is its low water, and a share of the river's flow.
pub table Ford | title: Str    | low_water: Int | share: Int {
  willow       | "Willow Ford" | 25             | 52
  stony        | "Stony Ford"  | 28             | 42
}

// The way on from a camp. A calf has to be `calf_age` days old to walk it, and any ford is crossed
// on the first day.
pub data Leg { to: Camp, days: Int, calf_age: Int, ford: Ford? = none }
  where days > 0 and calf_age > 0

pub table leg_from(camp: Camp) -> Leg? {
  :home    => Leg { to: :juniper, days: 2, calf_age: 3 }
  :juniper => Leg { to: :birch, days: 1, calf_age: 3, ford: Ford.willow }
  :birch   => Leg { to: :marmot, days: 2, calf_age: 10 }
  :marmot  => Leg { to: :poppy, days: 1, calf_age: 3, ford: Ford.stony }
  :poppy   => Leg { to: :raven, days: 1, calf_age: 3 }
  :raven   => Leg { to: :sky, days: 3, calf_age: 30 }
  :sky     => none
}

pub fn Camp.is_highest(self) -> Bool { leg_from(self) is none }

pub fn Leg.is_hard(self) -> Bool { @calf_age > 7 }

// The first ford on the way up from this camp.
pub fn next_ford(camp: Camp) -> Ford? {
  leg = try leg_from(camp)
  if leg.ford is none { next_ford(leg.to) } else { leg.ford }
}

expect next_ford(:home) == Ford.willow and next_ford(:birch) == Ford.stony
expect next_ford(:poppy) is none

// The herd's claims hold of whatever legs there are, so the README's own figures are checked here.
test "the trail climbs through every camp, with two hard climbs and two fords" {
  legs = Camp.all.filter_map(camp => leg_from(camp))
  expect legs.map(leg => leg.to) == Camp.all[1..]
  expect legs.map(leg => leg.calf_age) == [3, 3, 10, 3, 3, 30]
  expect legs.map(leg => leg.ford) == [none, Ford.willow, none, Ford.stony, none, none]
}
