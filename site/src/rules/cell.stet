// One step of one hearing: when it may be done, when it was done, and what follows from those.
import ./counting { Count }
import ./days { Day, EnteredDay }
import ./rulebook { Rule }

// A date that a rule has given. It's projected if it rests on a step that's still to be done.
pub data Limit { rule: Rule, count: Count, is_projected: Bool = false }

// `day` is the date that a judge's order gives. It's `due` then, unless it had to roll off a closed
// day.
pub data Order { day: EnteredDay, due: Day }

// An order takes the place of the date that the step's rule alone would give.
pub data Deadline { by_rule: Limit, order: Order? = none }

// One time that a step was done, and the hearing date that it was for.
pub data Work { day: EnteredDay, hearing_day: EnteredDay }

// `done` has every time that the step was done, since it may have been repeated. If it has to be
// repeated whenever the hearing moves, `only_for` is the hearing's date.
pub data Cell {
  deadline: Deadline,
  earliest: Limit?,
  done: List<Work>,
  only_for: Day? = none,
  is_needed: Bool = true,
}

pub type Progress = not_done | on_time(Day) | late(Day) | too_old(Day)

pub fn Limit.day(self) -> Day { @count.day }

pub fn Deadline.day(self) -> Day {
  claim if @order is some(order) { result == order.due } else { result == @by_rule.count.day }

  @order?.due else @by_rule.day()
}

pub fn Deadline.is_projected(self) -> Bool {
  claim if @order is none { result == @by_rule.is_projected } else { not result }

  @order is none and @by_rule.is_projected
}

pub fn Deadline.is_by_order(self) -> Bool { @order is not none }

pub fn Cell.has_conflict(self) -> Bool {
  claim result == (@earliest is some(earliest) and earliest.count.day > @deadline.day())

  // A step that nobody could do in time is always flagged, and no other is.
  claim if result {
    every day: Day { not @allows(day) }
  } else {
    @allows(@deadline.day())
  }

  @is_too_early(@deadline.day())
}

pub fn Cell.is_too_early(self, day: Day) -> Bool {
  claim result == (@earliest is some(earliest) and day < earliest.count.day)

  @earliest is some(earliest) and day < earliest.day()
}

pub fn Cell.is_for_another_date(self, work: Work) -> Bool {
  claim result == not @accepts_date_of(work)

  @only_for is some(hearing_day) and work.hearing_day != hearing_day
}

pub fn Cell.is_too_old(self, work: Work) -> Bool {
  claim result == not @is_fresh(work)

  @is_for_another_date(work) or @is_too_early(work.day)
}

// The days on which the step was done, in order and each once.
pub fn Cell.days_done(self) -> List<Day> {
  Set.of(@done.map(work => Int(work.day))).into_list().sorted()
}

// Of several completions, the one that counts is the latest that was on time, or else the first
// that was late.
pub fn Cell.progress(self) -> Progress {
  claim (result is :not_done) == @done.is_empty()
  claim (result is :too_old(_)) == @has_only_old_work()

  // Nobody is told to repeat a step, or that it was late, if they did it within its dates.
  claim (result is :on_time(_)) == any work in @done { @is_timely(work) }
  claim if result is :on_time(day) { @allows(day) }

  // The date that's shown is always one that the clerk recorded.
  claim if result is :too_old(day) { @done.any(work => work.day == day) }
  claim if result is :on_time(day) | :late(day) {
    any work in @done { work.day == day and @is_fresh(work) }
  }

  claim match result {
    :not_done => true
    :on_time(day) => every other in @done { other.day <= day or not @is_timely(other) }
    :late(day) => day > @deadline.day()
      and every other in @done { other.day >= day or not @is_fresh(other) }
    :too_old(day) => every other in @done { other.day <= day }
  }

  latest = @done.map(work => Int(work.day)).max() else return :not_done
  fresh = @done.filter(work => not @is_too_old(work)).map(work => Int(work.day))
  first_fresh = fresh.min() else return :too_old(latest)
  last_on_time = fresh.filter(day => day <= @deadline.day()).max() else return :late(first_fresh)
  :on_time(last_on_time)
}

// Returns none if the step has no completion that counts.
pub fn Cell.completed_on(self) -> Day? {
  claim (result is none) == @has_no_fresh_work()
  claim if @progress() is :on_time(day) | :late(day) { result == day }

  match @progress() {
    :on_time(day) | :late(day) => day
    :not_done | :too_old(_) => none
  }
}

pub fn Cell.needs_repeating(self) -> Bool {
  claim result == (@is_needed and @has_only_old_work())

  // Nobody is sent to repeat a step that they did within its dates.
  claim if any work in @done { @is_timely(work) } { not result }

  @is_needed and @progress() is :too_old(_)
}

pub fn Cell.is_outstanding(self) -> Bool {
  claim result == @is_still_to_do()

  @is_needed and @completed_on() is none
}

pub fn Cell.is_overdue(self, today: Day) -> Bool {
  claim result == (@is_still_to_do() and today > @deadline.day())

  @is_outstanding() and @deadline.day() < today
}

// A step that's needed is missed if it has no possible day, is overdue, or was only done late.
pub fn Cell.is_missed(self, today: Day) -> Bool {
  claim result == (@is_needed and not @can_be_on_time(today))

  @is_needed and @progress() is not :on_time(_) and (@has_conflict() or @deadline.day() < today)
}

// A conflict stays flagged in the grid once its step is done, but leaves the clerk nothing to do.
pub fn Cell.needs_attention(self, today: Day) -> Bool {
  claim result
    == if not @is_needed {
      false
    } else if @done.is_empty() {
      today > @deadline.day() or not @allows(@deadline.day())
    } else {
      @has_only_old_work()
    }

  // Work that isn't pointed out can still be done on time.
  claim if @is_still_to_do() and not result {
    any day: Day { day >= today and @allows(day) }
  }

  (@has_conflict() and @is_outstanding()) or @needs_repeating() or @is_overdue(today)
}

pub spec fn Cell.can_be_on_time(self, today: Day) -> Bool {
  (any work in @done { @is_timely(work) }) or any day: Day { @allows(day) and day >= today }
}

spec fn Cell.has_only_old_work(self) -> Bool {
  not @done.is_empty() and every work in @done { not @is_fresh(work) }
}

spec fn Cell.accepts_date_of(self, work: Work) -> Bool {
  @only_for is none or @only_for == Int(work.hearing_day)
}

spec fn Cell.is_fresh(self, work: Work) -> Bool {
  @accepts_date_of(work) and not (@earliest is some(earliest) and work.day < earliest.count.day)
}

spec fn Cell.is_timely(self, work: Work) -> Bool { @accepts_date_of(work) and @allows(work.day) }

spec fn Cell.has_no_fresh_work(self) -> Bool { @done.is_empty() or @has_only_old_work() }

spec fn Cell.is_still_to_do(self) -> Bool { @is_needed and @has_no_fresh_work() }

spec fn Cell.allows(self, day: Day) -> Bool {
  day <= @deadline.day() and not (@earliest is some(earliest) and day < earliest.count.day)
}
