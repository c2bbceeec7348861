// A spring as the player has played it. Only the player's steps are saved, and the season is played
// again from those, so a save can't put the herd anywhere that play couldn't.
import json { Json }

import ./grandmother
import ./history { History, Outcome, outcome_of }
import ./mountain { Vigors }
import ./season { Season }
import ./year { Year }

pub type Step = start_clock | move_or_stay | next_day
pub Step is Json

// In a replay, `replaces` is the saved result that this spring is to take the place of.
pub data Bookmark { year: Year, vigors: Vigors, replaces: Outcome?, steps: List<Step> }
pub Bookmark is Json

pub type Playthrough { pub readonly bookmark: Bookmark, pub readonly season: Season }
  claim @season == season_after(@bookmark.year, @bookmark.vigors, @bookmark.steps)

spec fn season_after(year: Year, vigors: Vigors, steps: [Step]) -> Season? {
  claim if result is some(season) {
    season.year == year
      and season.day() == min(120, days_in(steps))
      and (season.day() > 0 or season.herd.camp == :home)
      and every i, meadow in season.mountain.meadows { meadow.vigor == vigors[i] }
  }

  last = steps.last() else return known_start(year, vigors)
  known_step(try season_after(year, vigors, steps[..steps.size - 1]), last)
}

spec fn days_in(steps: [Step]) -> Int { steps.count(step => step == :next_day) }

// A proof reads these as none if a number overflows, so it needn't show that none can.
fn known_start(year: Year, vigors: Vigors) -> Season? { Season(year, vigors) }

fn known_step(season: Season, step: Step) -> Season? { after_step(season, step) }

fn after_step(take season: Season, step: Step) -> Season {
  match step {
    :start_clock => {}
    :move_or_stay => if season.herd.is_waiting() { season.stay() } else { season.move_on() }
    :next_day => season.pass_day()
  }

  season
}

// The first morning of a spring.
pub fn Playthrough.new(year: Year, vigors: Vigors, replaces: Outcome?) -> Playthrough {
  Playthrough.at(Bookmark { year, vigors, replaces, steps: [] })
}

pub fn Playthrough.at(bookmark: Bookmark) -> Playthrough {
  claim result.bookmark == bookmark

  var season = Season(bookmark.year, bookmark.vigors)
  for i, step in bookmark.steps {
    invariant season == season_after(bookmark.year, bookmark.vigors, bookmark.steps[..i])

    season = after_step(season, step)
  }

  Playthrough { bookmark, season }
}

pub fn Playthrough.play(edit self, step: Step) {
  claim @bookmark == Bookmark { ..old @bookmark, steps: old @bookmark.steps + [step] }

  @bookmark.steps.push(step)
  @season = after_step(@season, step)
}

// Whether the clock has been started. An order can be given before that.
pub fn Playthrough.has_begun(self) -> Bool { @bookmark.steps.any(step => step != :move_or_stay) }

// Whether these steps end just as this day begins.
spec fn is_dawn(steps: [Step], day: Int) -> Bool {
  days_in(steps) == day and (steps.is_empty() or steps.last() == :next_day)
}

// How many of the steps came before this day's morning.
fn steps_before(steps: [Step], day: Int) -> Int {
  claim 0 <= result <= steps.size
  claim if 0 <= day <= days_in(steps) { is_dawn(steps[..result], day) }
  claim every kept in 0..=steps.size {
    if is_dawn(steps[..kept], day) { kept == result }
  }

  var days = 0
  for i, step in steps {
    if days == day { return i }
    if step == :next_day { days += 1 }
  }

  steps.size
}

// Whether Move has been pressed since a day last passed.
spec fn ends_in_order(steps: [Step]) -> Bool {
  any i, step in steps { step == :move_or_stay and days_in(steps[i..]) == 0 }
}

// An older save may have a press of M at the highest camp, but there's nothing to order there.
fn Playthrough.has_order_today(self) -> Bool {
  claim result
    == (not @season.is_over() and @season.herd.camp != :sky and ends_in_order(@bookmark.steps))

  not @season.is_over()
    and not @season.herd.camp.is_highest()
    and @bookmark.steps[steps_before(@bookmark.steps, @season.day())..].has(:move_or_stay)
}

pub fn Playthrough.can_step_back(self) -> Bool {
  // It's unavailable only if no day has passed and no order has been given.
  claim result == @bookmark.steps.any(step => step != :start_clock)

  @season.day() > 0 or @has_order_today()
}

// The result that this spring would replace if it were finished again. Once it has been kept,
// that's its own. If it doesn't fit these years, that's a result that isn't saved, so it can't
// replace any.
fn Playthrough.to_replace(self, history: History) -> Outcome? {
  if not @season.is_over() or history.outdoes(@season, @bookmark.replaces) {
    return @bookmark.replaces
  }

  rival = grandmother.herd_for(@bookmark.year, @bookmark.vigors)
  history.result_of(@season, rival) else outcome_of(@season, rival)
}

// Takes back this morning's orders, or if there are none, yesterday and its orders.
pub fn Playthrough.step_back(edit self, history: History) {
  require @can_step_back()

  spec day_due = old @season.day() - (if old @has_order_today() { 0 } else { 1 })
  claim @season.day() == day_due and not @has_order_today()
  claim @bookmark.year == old @bookmark.year and @bookmark.vigors == old @bookmark.vigors

  // Every step before that morning remains, and the season is what those alone lead to.
  claim every kept in 0..=old @bookmark.steps.size {
    if is_dawn(old @bookmark.steps[..kept], day_due) {
      @season == season_after(@bookmark.year, @bookmark.vigors, old @bookmark.steps[..kept])
    }
  }

  // The welcome doesn't come back.
  claim @has_begun() == old @has_begun()

  // It becomes a replay only from its report, and only of its own result.
  claim @bookmark.replaces == old @bookmark.replaces
    or (old @season.is_over()
      and @bookmark.replaces is some(own)
      and own.is_of(old @season, grandmother.herd_for(@bookmark.year, @bookmark.vigors)))

  // A reload takes up the spring just if it would have before. So none is lost by stepping back,
  // and none that didn't fit the saved years gets to replace a result.
  claim @follows(history) == old @follows(history)

  day = if @has_order_today() { @season.day() } else { @season.day() - 1 }
  var bookmark = Bookmark { ..@bookmark, replaces: @to_replace(history) }
  bookmark.steps.truncate(steps_before(@bookmark.steps, day))

  // This keeps the welcome away.
  if day == 0 and @has_begun() { bookmark.steps.push(:start_clock) }
  self = Playthrough.at(bookmark)
}

pub proof fn a_reload_changes_nothing(played: Playthrough) {
  claim json.try_decode<Bookmark>(json.encode(played.bookmark)) == played.bookmark
  claim Playthrough.at(played.bookmark) == played
}

// Whether a saved spring goes with these years.
pub fn Playthrough.follows(self, history: History) -> Bool {
  // It's the next year or the latest, on the meadows that the year before it left.
  claim if result {
    0 <= @season.year - history.years.size <= 1 and every i, meadow in @season.mountain.meadows {
      meadow.vigor
        == if @season.year == 1 { 100 } else { history.years[@season.year - 2].vigors[i] }
    }
  }

  // If it's over, it has to be the latest year's result, or a lower replay of that.
  claim result
    == if @season.is_over() {
      history.outdoes(@season, @bookmark.replaces)
        or (history.years.last() is some(latest)
          and history.can_keep(@season, latest)
          and latest.is_of(@season, grandmother.herd_for(@bookmark.year, @bookmark.vigors)))
    } else {
      history.can_keep(@season, @bookmark.replaces)
    }

  history.can_keep(@season, @to_replace(history))
}
