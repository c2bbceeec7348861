import ./mountain { full_vigor }

// Moves on each of these days, and stops on the morning of the last.
fn played_to(last_day: Int, moves: [Int], replaces: Outcome? = none) -> Playthrough {
  var spring = Playthrough(Season(1, full_vigor), replaces)
  for day in 0..last_day {
    if moves.has(day) { spring.play(:move_or_stay) }
    spring.play(:next_day)
  }

  spring
}

fn History.finish(edit self, spring: Playthrough) {
  rival = grandmother.herd_for(spring.season.year, spring.bookmark.vigors)
  @record(spring.season, rival, spring.bookmark.replaces)
}

test "a second press calls off a move that's waiting, and not one that has set out" {
  var spring = played_to(8, [])
  spring.play(:move_or_stay)
  expect spring.season.herd.stage == :waiting_for_calves
  spring.play(:move_or_stay)
  expect spring.season.herd.stage == :grazing
  spring = played_to(1, [0])
  spring.play(:move_or_stay)
  expect spring.season.herd.stage == :walking(0)
}

test "a first play follows until its year is finished, and then only as that year's result" {
  var history = History()
  (partway, scored_31, scored_25) = (played_to(50, []), played_to(120, [0]), played_to(120, []))
  expect [partway, scored_31].map(spring => spring.follows(history)) == [true, false]
  history.finish(scored_31)
  expect [partway, scored_31, scored_25].map(spring => spring.follows(history))
    == [false, true, false]
}

test "a replay follows while it's under way, or lower, or recorded, until the next year is over" {
  var history = History()
  history.finish(played_to(120, [0]))
  earlier = history.years[0]
  replays = [
    played_to(50, [], earlier),
    played_to(120, [], earlier),
    played_to(120, [12, 23], earlier),
  ]
  expect replays.map(spring => spring.follows(history)) == [true, true, false]
  history.finish(replays[2])
  expect replays.map(spring => spring.follows(history)) == [false, false, true]

  var next = Playthrough(history.next_season(), none)
  while not next.season.is_over() { next.play(:next_day) }
  history.finish(next)
  expect next.follows(history) and not replays.any(spring => spring.follows(history))
}
