// Judges the dates for one assignment, and looks for better ones. The page uses this as a teacher
// types, and the server uses it again when they save.
import time { Date }
import ./grade { Group }
import ./load { Room }
import ./settling
import ./term { Term }
import ./work { Work }

// Why no approval could put some work on the calendar.
pub table Problem  | message: Str {
  outside_term     | "Choose a start date and a due date inside the term."
  due_too_soon     | "The due date has to be after the start date."
  no_nights        | "There's no school night between those dates."
  no_school        | "There's no school on that due date."
  start_has_passed | "That start date has already passed."
  already_begun    | "Students have begun this, so a new subject needs a new start date."
  changes_the_past | "That would change the minutes of a night that has gone."
  over_the_total   | "The nights that are set or have gone come to more than the total."
  under_the_total  | "Every night is set or has gone, so they have to add up to the total."
}

// The rules for dates, as NOTES.md gives them. `current` is where the assignment is now, if
// anywhere.
pub spec fn dates_are_allowed(term: Term, today: Date, current: Work?, work: Work) -> Bool {
  is_inside = term.first_day <= work.start and work.due <= term.last_day
  has_a_night = any night: Date { term.is_night_for(work, night) }
  can_be_handed_in = term.is_open_on(work.due, term.school_days) or current?.due == work.due
  carries_on = current?.start == work.start and current?.subject_id == work.subject_id
  is_inside and has_a_night and can_be_handed_in and (work.start >= today or carries_on)
}

// The rules for minutes. Work that's unchanged may have lost a night to a change of the term.
pub spec fn minutes_are_allowed(term: Term, today: Date, current: Work?, work: Work) -> Bool {
  work.set_minutes() <= work.minutes
    and (current == work or work.adds_up(term.nights()))
    and (work.start >= today or work.keeps_past(today, term.nights(), current))
}

pub spec fn is_allowed(term: Term, today: Date, current: Work?, work: Work) -> Bool {
  dates_are_allowed(term, today, current, work) and minutes_are_allowed(term, today, current, work)
}

// Nobody gets round the limit by putting minutes on a night that has gone.
pub proof fn allowed_work_adds_to_no_gone_night(
  term: Term,
  today: Date,
  current: Work?,
  work: Work,
) {
  require is_allowed(term, today, current, work)
  claim not work.adds_before(today, term.nights(), current)

  shares = work.spread(term.nights())
  prove every i, night in term.nights() {
    if night < work.start { shares[i] == 0 }
  }
}

// What a waiting request for `asked` is now for, as NOTES.md gives it.
pub spec fn from_today(term: Term, today: Date, current: Work?, asked: Work) -> Work {
  can_stay = current?.start == asked.start and current?.subject_id == asked.subject_id
  work = if asked.start >= today or can_stay { asked } else { Work { ..asked, start: today } }
  settling.as_saved(term, today, current, work)
}

// `current` is the assignment as it is on the calendar, if it's there.
pub type Planner {
  pub readonly term: Term,
  pub readonly today: Date,
  pub readonly current: Work?,
  pub readonly room: Room,
}
  claim @room.nights == @term.nights() and @room.subject_id == @current?.subject_id

  // An assignment always has room where it is.
  claim if @current is some(work) {
    every each in @room.groups {
      every i in 0..@room.nights.size {
        if each.group.takes(work.subject_id) {
          each.others[i] + work.share_on(@room.nights, i) <= each.all[i]
        }
      }
    }
  }

// An assignment that's on the calendar.
pub data Placed { id: Text, work: Work }

// Returns the planner for the assignment `id`, or for a new one. `placed` is all of the term's
// work.
pub fn Planner.new(
  term: Term,
  today: Date,
  groups: [Group],
  placed: [Placed],
  id: Text?,
) -> Planner {
  claim result.is_for(term, today, groups, placed, id)

  own = placed.filter(it => it.id == id).map(it => it.work)
  others = placed.filter(it => it.id != id).map(it => it.work)
  room = Room(term.nights(), term.nightly_limit, groups, others, own)
  prove every group in groups {
    every i in 0..room.nights.size {
      load.minutes_on(group, others + own, room.nights, i)
        == load.minutes_on(group, placed.map(it => it.work), room.nights, i)
    }
  }

  prove every group in groups {
    every i in 0..room.nights.size {
      if own.first() is some(work) {
        load.minutes_on(group, others, room.nights, i)
            + load.minutes_from(work, group, room.nights, i)
          <= load.minutes_on(group, others + own, room.nights, i)
      }
    }
  }

  Planner { term, today, current: own.first(), room }
}

// Returns a planner that knows of no groups, so it judges dates and minutes but not overloads. That
// makes it cheap enough to make one for each request, or for each day of a term.
pub fn Planner.without_groups(term: Term, today: Date, current: Work?) -> Planner {
  claim identical(result.term, term) and result.today == today and result.current == current

  own: List<Work> = if current is some(work) { [work] } else { [] }
  Planner { term, today, current, room: Room(term.nights(), term.nightly_limit, [], [], own) }
}

// Whether this judges the assignment `id` by the term's own nights and limit, for every group, and
// against all the other work.
pub spec fn Planner.is_for(
  self,
  term: Term,
  today: Date,
  groups: [Group],
  placed: [Placed],
  id: Text?,
) -> Bool {
  others = placed.filter(it => it.id != id).map(it => it.work)
  knows_its_place = match @current {
    some(work) => any it in placed { it.id == id and it.work == work }
    none => every it in placed { it.id != id }
  }

  identical(@term, term)
    and @today == today
    and knows_its_place
    and @room.is_for(term.nights(), term.nightly_limit, groups, others, placed.map(it => it.work))
}

// Returns the work that a save of `entered` would come to. The other methods judge that.
pub fn Planner.as_saved(self, entered: Work) -> Work {
  settling.as_saved(@term, @today, @current, entered)
}

pub fn Planner.problem(self, work: Work) -> Problem? {
  claim (result is none) == is_allowed(@term, @today, @current, work)
  claim if result is some(problem) { @is_true_of(problem, work) }

  @date_problem(work) else try @minutes_problem(work)
}

fn Planner.minutes_problem(self, work: Work) -> Problem? {
  proved require work.start >= @today or work.continues(@current)
  claim (result is none) == minutes_are_allowed(@term, @today, @current, work)
  claim if result is some(problem) { @is_true_of(problem, work) }

  if work.set_minutes() > work.minutes { return :over_the_total }
  if @current == work { return none }
  proof work.counts_each_setting_once(@room.nights)

  row = @room.nights.map(night => work.slot(night))
  is_short = not row.any(it => it is :unset) and row.sum(it => Int(it.minutes())) < work.minutes
  if is_short { return :under_the_total }
  if work.start >= @today { return none }

  had = (@current else never).spread(@room.nights)
  for i, minutes in work.spread(@room.nights) {
    if @room.nights[i] < @today and minutes != had[i] { return :changes_the_past }
  }

  none
}

fn Planner.date_problem(self, work: Work) -> Problem? {
  claim (result is none) == dates_are_allowed(@term, @today, @current, work)
  claim if result is some(problem) { @is_true_of(problem, work) }
  claim if result is none {
    @term.first_day <= work.start
      and work.due <= @term.last_day
      and work.night_count(@room.nights) > 0
  }

  if not (@term.includes(work.start) and @term.includes(work.due)) { return :outside_term }
  if work.due <= work.start { return :due_too_soon }
  if work.night_count(@room.nights) == 0 { return :no_nights }
  prove @term.has_nights_for(work)

  // A break that's added later doesn't force an assignment off its due date.
  if not @term.is_school_day(work.due) and @current?.due != work.due { return :no_school }
  if work.start >= @today { return none }

  begun = @current else return :start_has_passed
  if begun.start != work.start { return :start_has_passed }
  if begun.subject_id == work.subject_id { none } else { :already_begun }
}

// Whether a problem's message tells the teacher the truth.
spec fn Planner.is_true_of(self, problem: Problem, work: Work) -> Bool {
  match problem {
    :outside_term => not @term.includes(work.start) or not @term.includes(work.due)
    :due_too_soon => work.due <= work.start
    :no_nights => every night: Date { not @term.is_night_for(work, night) }
    :no_school => not @term.is_open_on(work.due, @term.school_days)
    :start_has_passed => work.start < @today and @current?.start != work.start
    :already_begun => work.start < @today
      and @current?.start == work.start
      and @current?.subject_id != work.subject_id
    :changes_the_past => work.start < @today and not work.keeps_past(@today, @room.nights, @current)
    :over_the_total => work.set_minutes() > work.minutes
    :under_the_total => every night in @room.nights { work.slot(night) is not :unset }
  }
}

// An assignment that's on the calendar can be saved as it is, and so renamed, on any day.
pub proof fn Planner.allows_a_rename(self, was: Work) {
  require @current == was and @term.has_nights_for(was) and was.set_minutes() <= was.minutes
  claim @as_saved(was) == was and @problem(was) is none and @room.overloads(was).is_empty()
}

// Returns the work that an approval of `asked` would save today, unless it has a problem.
pub fn Planner.as_approved(self, asked: Work) -> Work {
  claim result == from_today(@term, @today, @current, asked)

  is_late = asked.start < @today and not asked.continues(@current)
  @as_saved(if is_late { Work { ..asked, start: @today } } else { asked })
}

// Returns the term's days from today on when a request for `asked` could be approved, in order.
// There can be gaps, since what a night that has gone keeps may differ from what was asked for it.
pub fn Planner.approval_days(self, asked: Work) -> List<Date> {
  claim every day: Date {
    result.has(day)
      == (@term.includes(day)
        and day >= @today
        and (any night: Date { night >= day and @term.is_night_for(asked, night) })
        and is_allowed(@term, day, @current, from_today(@term, day, @current, asked)))
  }

  last_night = asked.last_night(@room.nights) else return []
  prove @term.is_night_for(asked, last_night)
  prove every night: Date {
    if @term.is_night_for(asked, night) { night <= last_night }
  }

  var found = List<Date>()
  days = @term.days()
  for at, day in days {
    invariant every each: Date {
      found.has(each)
        == (days[..at].has(each)
          and @today <= each <= last_night
          and is_allowed(@term, each, @current, from_today(@term, each, @current, asked)))
    }

    if @today <= day <= last_night and @could_approve_on(day, asked) { found.push(day) }
  }

  found
}

fn Planner.could_approve_on(self, day: Date, asked: Work) -> Bool {
  claim result == is_allowed(@term, day, @current, from_today(@term, day, @current, asked))

  then = Planner.without_groups(@term, day, @current)
  then.problem(then.as_approved(asked)) is none
}

// Whether a teacher could save this with no approval, and its due date is still to come.
pub fn Planner.fits(self, entered: Work) -> Bool {
  claim result
    == (entered.due > @today
      and is_allowed(@term, @today, @current, @as_saved(entered))
      and @room.overloads(@as_saved(entered)).is_empty())

  if entered.due <= @today { return false }
  work = @as_saved(entered)
  @problem(work) is none and @room.overloads(work).is_empty()
}

fn days_apart(a: Date, b: Date) -> Int { (Int(a.day_number()) - b.day_number()).abs() }

// Whether `chosen` is nearer than `other`, or is just as near and no earlier.
spec fn is_as_near(chosen: Date, other: Date, to: Date) -> Bool {
  (gap, other_gap) = (time.days_between(to, chosen).abs(), time.days_between(to, other).abs())
  gap < other_gap or (gap == other_gap and chosen >= other)
}

// Returns the due date that fits and is nearest to `work`'s own. A tie goes to the later one, which
// gives students more time.
pub fn Planner.nearest_due(self, work: Work) -> Date? {
  claim if result is some(due) { @fits(Work { ..work, due }) }
  claim every due: Date {
    if @fits(Work { ..work, due }) {
      result is some(nearest) and is_as_near(nearest, due, to: work.due)
    }
  }

  var best: Date? = none
  days = @term.days()
  for at, due in days {
    invariant every i in 0..at {
      if @fits(Work { ..work, due: days[i] }) {
        best is some(found) and is_as_near(found, days[i], to: work.due)
      }
    }

    if best is some(found) and days_apart(found, work.due) < days_apart(due, work.due) { continue }
    if @fits(Work { ..work, due, set_nights: copy work.set_nights }) { best = due }
  }

  best
}

// No due date helps if the first night is already full. This moves both dates later, by as few days
// as it can, to where the work fits and can be handed out on a school day.
pub fn Planner.postponed(self, work: Work) -> Work? {
  claim if result is some(later) { @fits(later) and @is_postponement(later, of: work) }
  claim every later: Work {
    if @fits(later) and @is_postponement(later, of: work) {
      result is some(soonest) and soonest.start <= later.start
    }
  }

  length = time.days_between(work.start, work.due)
  days = @term.days()
  prove every other: Work {
    if @is_postponement(other, of: work) {
      days.has(other.start) and other.start.plus_days(length) == other.due
    }
  }

  for at, start in days {
    invariant every other: Work {
      if @fits(other) and @is_postponement(other, of: work) {
        every i in 0..at { days[i] != other.start }
      }
    }

    if start <= work.start or not @term.is_school_day(start) { continue }
    later = Work { ..work, start, due: try start.plus_days(length) }
    if @fits(later) { return later }
  }

  none
}

// Whether `later` is the same work, with as many days to do it, handed out on a later school day.
spec fn Planner.is_postponement(self, later: Work, of: Work) -> Bool {
  later.subject_id == of.subject_id
    and (later.minutes == of.minutes and later.set_nights == of.set_nights)
    and time.days_between(later.start, later.due) == time.days_between(of.start, of.due)
    and later.start > of.start
    and @term.is_open_on(later.start, @term.school_days)
}
