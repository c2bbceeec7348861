// How strong a calf grows on its mother's milk. It's read from the diary, and changes nothing.
import ./herd { Calf }
import ./season { Entry, Season }

pub const milk_days = 30
pub const strong_mark = 75

// What a calf has gathered so far, and how many of its days are still to come, today included.
pub data Milk { gathered: Int, days_left: Int }

// A growing calf `needs` that much nourishment on every day that it has left.
pub type State = growing(needs: Int) | strong | small

// What the first days of a diary gave to a calf that was born on this day.
spec fn gathered_from(diary: [Entry], birthday: Int) -> Int {
  last = diary.last() else return 0
  day = diary.size - 1
  gathered_from(diary[..day], birthday)
    + (if birthday <= day < birthday + 30 { last.nourishment } else { 0 })
}

pub fn milk_of(calf: Calf, diary: [Entry]) -> Milk {
  claim result.gathered == gathered_from(diary, calf.birthday)
  claim result.days_left == max(0, calf.birthday + 30 - max(calf.birthday, diary.size))

  var gathered = 0
  for day, entry in diary {
    if calf.birthday <= day < calf.birthday + milk_days { gathered += entry.nourishment }
  }

  Milk { gathered, days_left: (calf.birthday + milk_days - diary.size).clamp(0, milk_days) }
}

pub fn Milk.strength(self) -> Int {
  claim if @gathered >= 0 { 30 * result <= @gathered < 30 * (result + 1) }

  @gathered / milk_days
}

pub fn Milk.state(self) -> State {
  claim (result == :strong) == (@gathered / 30 >= 75)
  claim if @days_left >= 0 {
    (result == :small) == ((@gathered + 100 * @days_left) / 30 < 75)
  }

  // What it needs is enough, one less isn't, and it's never more than a day can give.
  claim if result is :growing(needs) {
    1 <= needs <= 100
      and (@gathered + needs * @days_left) / 30 >= 75
      and (@gathered + (needs - 1) * @days_left) / 30 < 75
  }

  lacking = strong_mark * milk_days - @gathered
  if lacking <= 0 { return :strong }
  if lacking > 100 * @days_left { :small } else { :growing(lacking.ceil_div(@days_left)) }
}

pub fn strong_calves(season: Season) -> Int {
  claim result
    == season.herd.calves.count(calf => gathered_from(season.diary, calf.birthday) >= 75 * 30)

  season.herd.calves.count(calf => milk_of(calf, season.diary).state() == :strong)
}

// A season only ever adds to its diary, so no later day takes back "strong" or "small".
pub proof fn a_settled_calf_stays_so(calf: Calf, diary: [Entry], days_ago: Size) {
  require days_ago <= diary.size

  spec then = milk_of(calf, diary[..diary.size - days_ago]).state()
  claim then is :growing(_) or milk_of(calf, diary).state() == then

  if days_ago > 0 {
    a_settled_calf_stays_so(calf, diary[..diary.size - 1], days_ago - 1)
  }
}
