// What each year brings. It depends only on the year's number, so everyone plays the same springs.
import random

import ./herd { Calf }
import ./weather { Spring }

pub const calves_a_year = 4

const calf_names: List<Text> = [
  "Dawa", "Pema", "Nyima", "Tashi", "Karma", "Norbu", "Metok", "Sonam", "Lhamo", "Dorje",
  "Yangchen",
]

pub type Year = Int where it >= 1

pub fn spring_of(year: Year) -> Spring { Spring.all[(year - 1) % Spring.all.size] }

// The calves come about seventeen days apart, from the second week of April.
pub fn calves_of(year: Year) -> List<Calf> {
  var rng = random.stream(year, 1)
  first_name = (year - 1) % calf_names.size * calves_a_year
  List.filled_by(calves_a_year, i => Calf {
    name: calf_names[(first_name + i) % calf_names.size],
    birthday: 7 + 17 * i + rng.below(8),
  })
}
