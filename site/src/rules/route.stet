// The seven camps, from the valley up, and the trail between them.
import ./thaw { Height, Site, Slope }

pub table Camp | title: Str     | height: Height | slope: Slope | peak_growth: u16 {
  home         | "Home Fields"  | 3400           | :level       | 1700
  juniper      | "Juniper Bank" | 3900           | :sunny       | 2000
  birch        | "Birch Hollow" | 4000           | :shady       | 1900
  marmot       | "Marmot Flat"  | 4400           | :level       | 1800
  poppy        | "Poppy Slope"  | 4750           | :sunny       | 2300
  raven        | "Raven Corrie" | 4900           | :shady       | 1900
  sky          | "Sky Meadow"   | 5250           | :sunny       | 2500
}

pub fn Camp.site(self) -> Site { Site { height: @height, slope: @slope } }

// A ford's depth in centimeters is its low water, and a share of the river's flow.
pub table Ford | title: Str     | low_water: Int | share: Int {
  willow       | "Willow Ford"  | 25             | 50
  glacier      | "Glacier Ford" | 28             | 50
}

// The way on from a camp. A calf has to be `calf_age` days old to walk it, and any ford is crossed
// on the first day.
pub data Leg { to: Camp, days: Int, calf_age: Int, ford: Ford? = none }

pub table leg_from(camp: Camp) -> Leg? {
  :home    => Leg { to: :juniper, days: 2, calf_age: 3 }
  :juniper => Leg { to: :birch, days: 1, calf_age: 3, ford: Ford.willow }
  :birch   => Leg { to: :marmot, days: 2, calf_age: 14 }
  :marmot  => Leg { to: :poppy, days: 2, calf_age: 3, ford: Ford.glacier }
  :poppy   => Leg { to: :raven, days: 1, calf_age: 3 }
  :raven   => Leg { to: :sky, days: 3, calf_age: 35 }
  :sky     => none
}

pub fn Leg.is_hard(self) -> Bool { @calf_age > 7 }
