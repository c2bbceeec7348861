fn herd_with_calf(birthday: Int) -> Herd { Herd([Calf { name: "Dawa", birthday }]) }

fn stage_after_leaving(day: Int) -> Stage {
  var herd = herd_with_calf(10)
  herd.set_out(day, true)
  herd.stage
}

test "the herd leaves in time to arrive for a birth, or else once the calf can walk" {
  // The first leg takes two days, and a calf has to be three days old.
  expect stage_after_leaving(8) == :walking(8)
  expect stage_after_leaving(each(9..13)) == :waiting_for_calves
  expect stage_after_leaving(13) == :walking(13)
}

test "waiting for one calf can mean waiting for the next too" {
  herd = Herd([Calf { name: "Pema", birthday: 14 }, Calf { name: "Dawa", birthday: 10 }])
  leg = leg_from(:home) else panic("there's a way on from home")
  expect [8, 9, 17].map(day => herd.ready_day(leg, day, [])) == [8, 17, 17]
}

test "the herd waits at an unsafe ford, and can be called back" {
  var herd = herd_with_calf(0)
  herd.set_out(5, false)
  expect herd.stage == :waiting_at_ford
  herd.stay()
  expect herd.stage == :grazing
}

test "a walk can't be restarted, called off or cut short, and the calf arrives too" {
  var herd = herd_with_calf(0)
  herd.set_out(5, true)
  herd.set_out(6, true)
  herd.stay()
  herd.arrive(6)
  expect (herd.camp, herd.stage) == (Camp.home, Stage.walking(5))
  herd.arrive(7)
  expect herd.camp == :juniper and herd.calves[0].camp == :juniper
}

expect [9, 10].map(day => herd_with_calf(10).appetite(day)) == [1000, 1040]

test "the deadline comes from the next birth, whatever order the calves are in" {
  herd = Herd([Calf { name: "Pema", birthday: 30 }, Calf { name: "Dawa", birthday: 10 }])
  leg = leg_from(:home) else panic("there's a way on from home")
  expect [0, 13, 33].map(day => herd.deadline(leg, day, [])?.last_day) == [8, 28, none]
}
