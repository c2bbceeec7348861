import random

import ./mountain { full_vigor }

// Moves on each of these days, and stops on the morning of the last.
fn played_to(last_day: Int, moves: [Int], replaces: Outcome? = none) -> Playthrough {
  var spring = Playthrough(1, full_vigor, replaces)
  for day in 0..last_day {
    if moves.has(day) { spring.play(:move_or_stay) }
    spring.play(:next_day)
  }

  spring
}

fn History.finish(edit self, spring: Playthrough) {
  rival = grandmother.herd_for(spring.season.year, spring.bookmark.vigors)
  @keep(spring.season, rival, spring.bookmark.replaces)
}

test "a second press calls off a move that's waiting, and not one that has set out" {
  var spring = played_to(8, [])
  spring.play(:move_or_stay)
  expect spring.season.herd.stage == :waiting_for_calves
  spring.play(:move_or_stay)
  expect spring.season.herd.stage == :grazing
  spring = played_to(1, [0])
  spring.play(:move_or_stay)
  expect spring.season.herd.stage == :walking(0)
}

test "a first play follows until its year is finished, and then only as that year's result" {
  var history = History()
  (partway, scored_31, scored_25) = (played_to(50, []), played_to(120, [0]), played_to(120, []))
  expect [partway, scored_31].map(spring => spring.follows(history)) == [true, false]
  history.finish(scored_31)
  expect [partway, scored_31, scored_25].map(spring => spring.follows(history))
    == [false, true, false]
}

test "a replay follows while it's under way, or lower, or kept, until the next year is over" {
  var history = History()
  history.finish(played_to(120, [0]))
  earlier = history.years[0]
  replays = [
    played_to(50, [], earlier),
    played_to(120, [], earlier),
    played_to(120, [12, 23], earlier),
  ]
  expect replays.map(spring => spring.follows(history)) == [true, true, false]
  history.finish(replays[2])
  expect replays.map(spring => spring.follows(history)) == [false, false, true]

  var next = Playthrough(2, history.years[0].vigors, none)
  while not next.season.is_over() { next.play(:next_day) }
  history.finish(next)
  expect next.follows(history) and not replays.any(spring => spring.follows(history))
}

test "a press of Move at the highest camp isn't an order to take back" {
  var spring = played_to(100, [0, 2, 3, 5, 6, 7])
  expect spring.season.herd.camp == :sky
  spring.play(:move_or_stay)
  spring.step_back(History())
  expect spring == played_to(99, [0, 2, 3, 5, 6, 7])
}

// Steps back the plain way, by keeping a copy of every morning as it was before any order.
data Album { season: Season, mornings: List<Season>, has_order: Bool = false }

fn Album.play(edit self, step: Step) {
  if step == :next_day {
    @season.pass_day()
    @mornings.push(@season)
    @has_order = false
  } else if step == :move_or_stay and @season.herd.camp != :sky {
    if @season.herd.is_waiting() { @season.stay() } else { @season.move_on() }
    @has_order = true
  }
}

fn Album.step_back(edit self) {
  if not @has_order and @mornings.size > 1 { _ = @mornings.pop() }
  @season = @mornings[@mornings.size - 1]
  @has_order = false
}

test "whatever is pressed, stepping back gives the morning that a copy was kept of" {
  set_time_limit(120s)
  year = each(1..=6)
  var rng = random.new(year)
  var spring = Playthrough(year, [40, 55, 70, 85, 100, 61, 97], none)
  var album = Album { season: spring.season, mornings: [spring.season] }, has_begun = false

  // Play drifts to the report, and then all the way back.
  for is_going_back in [false, true] {
    while if is_going_back { spring.can_step_back() } else { not spring.season.is_over() } {
      if rng.below(10) < (if is_going_back { 8 } else { 2 }) {
        if spring.can_step_back() { spring.step_back(History()) }
        album.step_back()
      } else {
        step = [Step.start_clock, :move_or_stay, :next_day, :next_day, :next_day][rng.below(5)]
        is_walking = spring.season.herd.stage is :walking(_)
        if spring.season.is_over() or (step == :move_or_stay and is_walking) { continue }
        spring.play(step)
        album.play(step)
        has_begun = has_begun or step != :move_or_stay
      }

      expect spring.season == album.season and spring.has_begun() == has_begun
      expect spring.can_step_back() == (album.has_order or album.mornings.size > 1)
    }
  }
}

test "from its report, a spring that was kept is a replay of itself, and a lower one of the earlier" {
  var history = History()
  history.finish(played_to(120, [0]))
  earlier = history.years[0]
  var kept = played_to(120, [0]), lower = played_to(120, [], earlier)
  kept.step_back(history)
  lower.step_back(history)
  expect kept == played_to(119, [0], earlier) and lower == played_to(119, [], earlier)
  expect kept.follows(history) and lower.follows(history)
}

test "a report that can't be kept still can't after a step back" {
  // Either its year has been forgotten, or another tab finished it first.
  var history = History(), spring = played_to(120, [0])
  if each(false, true) { history.finish(played_to(120, [])) }
  spring.step_back(history)
  expect spring.season.day() == 119 and not spring.follows(history)
}

test "a save with days to spare still steps back from its report to the last morning" {
  var spring = played_to(125, [122])
  spring.step_back(History())
  expect spring.bookmark.steps == List.filled(119, Step.next_day)
}
