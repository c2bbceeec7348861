const mild = Weather { temperature: 80, sky: :cloudy }

fn grown_for(days: Int, vigor: Vigor = 100, height: Int = 3400) -> Meadow {
  var meadow = Meadow(Site { height, slope: :level }, 1000, vigor, 100)
  for _ in 0..days { meadow.pass_day(mild) }
  meadow
}

test "growth quickens over five days, and a worn meadow grows less" {
  expect [1, 2, 5, 6].map(days => grown_for(days).grown) == [200, 600, 3000, 4000]
  expect grown_for(6, vigor: 50).grown == 2000
  expect grown_for(25).grown - grown_for(24).grown == 800
}

test "grass appears on the day that the last snow goes" {
  // There are 200 mm of snow at this height, and 44 mm melt each day.
  expect grown_for(4, height: 4000).growth() == :snowbound
  expect grown_for(5, height: 4000).grown == 200
}

test "grass is most nourishing soon after it appears" {
  expect [1, 12, 13, 22, 90].map(days => grown_for(days).quality()) == [100, 100, 97, 70, 25]
  expect [0, 2, 5, 22].map(days => grown_for(days).richness()) == [0, 40, 100, 70]
  stages = [0, 4, 12, 25, 26].map(days => grown_for(days).growth())
  expect stages == [:bare, :sprouting, :tender, :ripening, :coarse]
}

test "a hungry herd gets only what's standing" {
  var meadow = grown_for(2)
  expect meadow.graze(450) == 450
  expect meadow.graze(450) == 150
  expect meadow.graze(450) == 0
}

test "each day past two thirds eaten costs vigor, and a spared meadow regains some" {
  var meadow = grown_for(5, vigor: 80)
  _ = meadow.graze(1600)
  expect meadow.next_vigor() == 95
  _ = meadow.graze(1)
  _ = meadow.graze(1)
  expect meadow.next_vigor() == 74
  for _ in 0..30 { _ = meadow.graze(1) }
  expect meadow.next_vigor() == 40
}
