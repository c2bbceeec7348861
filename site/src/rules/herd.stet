// The herd and its calves: when it may leave a camp, and how it reaches the next.
import ./route { Camp, Leg, leg_from }

pub const grown_yaks = 10

// A calf that isn't born yet is wherever its mother is.
pub data Calf { key name: Text, birthday: Int, camp: Camp = :home }

pub fn Calf.is_born(self, day: Int) -> Bool { @birthday <= day }

// Whether a walk that starts on this day would find the calf too young, or see it born on the
// trail.
spec fn Calf.rules_out(self, leg: Leg, start: Int) -> Bool {
  start - leg.calf_age < @birthday < start + leg.days
}

// A calf makes the journey if it's old enough to walk it, or won't be born until it's over.
pub fn Calf.can_make(self, leg: Leg, start: Int) -> Bool {
  claim result == not @rules_out(leg, start)

  start - @birthday >= leg.calf_age or @birthday >= start + leg.days
}

// The day that this calf would keep the herd in camp until, if it would at all.
pub fn Calf.fit_day(self, leg: Leg, today: Int) -> Int? {
  claim (result is not none) == @rules_out(leg, today)
  claim if result is some(fit) {
    fit > today and not @rules_out(leg, fit) and every day in today..fit { @rules_out(leg, day) }
  }

  if @can_make(leg, today) { none } else { @birthday + leg.calf_age }
}

// In the two stages in the middle, the herd has been told to move, and will as soon as it can.
pub type Stage = grazing | waiting_for_calves | waiting_at_ford | walking(start: Int)

pub type Herd {
  pub readonly calves: List<Calf>,
  // While the herd is walking, this is the camp that it has left.
  pub readonly camp: Camp = :home,
  pub readonly stage: Stage = :grazing,
}
  // No calf is ever left behind.
  claim every calf in @calves { calf.camp == @camp }
  // No calf is born on the trail, or walks one that it's too young for.
  claim if @stage is :walking(start) {
    leg_from(@camp) is some(leg) and every calf in @calves {
      not (start - leg.calf_age < calf.birthday < start + leg.days)
    }
  }

pub fn Herd.new(calves: [Calf]) -> Herd {
  claim result.camp == :home and result.stage == :grazing and result.has_just(calves)

  Herd { calves: calves.map(calf => Calf { ..calf, camp: :home }) }
}

// Whether the herd has these calves and no others, wherever they've got to.
pub spec fn Herd.has_just(self, calves: [Calf]) -> Bool {
  @calves.size == calves.size
    and every i, calf in calves { @calves[i] == Calf { ..calf, camp: @camp } }
}

pub fn Herd.is_waiting(self) -> Bool { @stage is :waiting_for_calves | :waiting_at_ford }

// Leaves today if nothing holds the herd back, and otherwise waits.
pub fn Herd.set_out(edit self, day: Int, is_ford_safe: Bool) {
  claim @camp == old @camp and @calves == old @calves
  claim if not is_ford_safe and @stage is :walking(_) { @stage == old @stage }

  leg = leg_from(@camp) else return
  if @stage is :walking(_) { return }
  @stage = if not @calves.all(calf => calf.can_make(leg, day)) {
    :waiting_for_calves
  } else if not is_ford_safe {
    :waiting_at_ford
  } else {
    :walking(day)
  }
}

pub fn Herd.stay(edit self) {
  if @is_waiting() { @stage = :grazing }
}

// Makes the next camp, if the walk is over. Each calf gets there on its own legs, and it's the
// claims on Herd that show that they all do.
pub fn Herd.arrive(edit self, day: Int) {
  claim @calves.size == old @calves.size
  claim every i, calf in old @calves { @calves[i] == Calf { ..calf, camp: @camp } }
  claim if old @stage is :walking(start)
      and leg_from(old @camp) is some(leg)
      and day >= start + leg.days {
    @camp == leg.to and @stage == :grazing
  } else {
    identical(self, old self)
  }

  :walking(start) = @stage else return
  leg = leg_from(@camp) else return
  if day < start + leg.days { return }
  for edit calf in @calves {
    if calf.can_make(leg, start) { calf.camp = leg.to }
  }

  @camp = leg.to
  @stage = :grazing
}

pub spec fn Herd.calves_allow(self, leg: Leg, day: Int) -> Bool {
  every calf in @calves { not calf.rules_out(leg, day) }
}

// `floods` are the days on which the leg's ford is too deep.
spec fn Herd.can_leave(self, leg: Leg, day: Int, floods: [Int]) -> Bool {
  @calves_allow(leg, day) and not floods.has(day)
}

// The first day, from this one on, when every calf can make the leg and there's no flood.
pub fn Herd.ready_day(self, leg: Leg, from: Int, floods: [Int]) -> Int {
  claim result >= from and @can_leave(leg, result, floods)
  claim every day in from..result { not @can_leave(leg, day, floods) }

  var day = from
  while floods.has(day) or not @calves.all(calf => calf.can_make(leg, day)) { day += 1 }
  day
}

// For a herd that keeps its order from today, the first day that it would stand at the ford, if it
// would before it leaves. It goes there whenever the calves allow.
pub fn Herd.first_day_at_ford(self, leg: Leg, today: Int, floods: [Int]) -> Int? {
  claim if result is some(first) {
    first >= today
      and @calves_allow(leg, first)
      and floods.has(first)
      and every day in today..first { not @calves_allow(leg, day) }
  }

  // If there's none, the herd has left before any flood could hold it there.
  claim result is not none or every flood in floods {
    if flood >= today and @calves_allow(leg, flood) {
      any day in today..flood { @can_leave(leg, day, floods) }
    }
  }

  fit_day = @ready_day(leg, today, [])
  if floods.has(fit_day) { fit_day } else { none }
}

pub data Deadline { last_day: Int, calf: Calf }

// For a herd that could leave today: the last day that it still can before the next birth, and the
// calf that it would otherwise have to wait for.
pub fn Herd.deadline(self, leg: Leg, today: Int, floods: [Int]) -> Deadline? {
  claim if @can_leave(leg, today, floods) {
    if result is some(deadline) {
      fit_day = deadline.calf.birthday + leg.calf_age
      today <= deadline.last_day < deadline.calf.birthday
        and @can_leave(leg, deadline.last_day, floods)
        and (every day in today..=deadline.last_day { @calves_allow(leg, day) })
        and @calves.has(deadline.calf)
        and every day in deadline.last_day + 1..fit_day { not @can_leave(leg, day, floods) }
    } else {
      every day: Int { day < today or @calves_allow(leg, day) }
    }
  }

  calf = try @calves.filter(it => not it.is_born(today)).min_by(it => it.birthday)
  var last_day = calf.birthday - leg.days
  while floods.has(last_day) { last_day -= 1 }
  Deadline { last_day, calf }
}

// The mouthfuls that the herd wants in a day. A cow eats more once she has a calf to feed.
pub fn Herd.appetite(self, day: Int) -> Int {
  100 * grown_yaks + 40 * @calves.count(calf => calf.is_born(day))
}
