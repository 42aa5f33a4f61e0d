// Judges the dates for one assignment, and looks for better ones. The page uses this as a teacher
// types, and the server uses it again when they save.
import time { Date }
import ./grade { Group }
import ./load { Room }
import ./term { Term }
import ./work { Work }

// Why no approval could put some work on the calendar.
pub table DateProblem | message: Str {
  outside_term        | "Choose a start date and a due date inside the term."
  due_too_soon        | "The due date has to be after the start date."
  no_nights           | "There's no school night between those dates."
  no_school           | "There's no school on that due date."
  start_has_passed    | "That start date has already passed."
  already_begun       | "Students have begun this, so it can only get more time or fewer minutes. For any other change, give it a new start date."
}

// `current` is the assignment as it is on the calendar, if it's there.
pub type Planner {
  pub readonly term: Term,
  pub readonly today: Date,
  pub readonly current: Work?,
  pub readonly room: Room,
}

pub fn Planner.new(
  term: Term,
  today: Date,
  groups: [Group],
  others: [Work],
  current: Work?,
) -> Planner {
  placed: List<Work> = if current is some(work) { [work] } else { [] }
  room = Room(term.nights(), term.nightly_limit, groups, others, placed)
  Planner { term, today, current, room }
}

pub fn Planner.problem(self, work: Work) -> DateProblem? {
  claim if result is none {
    @term.first_day <= work.start
      and work.due <= @term.last_day
      and work.night_count(@room.nights) > 0
  }

  // Nobody gets round the limit by adding minutes to work that began in the past.
  claim if result is none and work.start < @today {
    @current is some(was) and work.minutes <= was.minutes
  }

  if not (@term.includes(work.start) and @term.includes(work.due)) { return :outside_term }
  if work.due <= work.start { return :due_too_soon }
  if work.night_count(@room.nights) == 0 { return :no_nights }

  // A break that's added later doesn't force an assignment off its due date.
  if not @term.is_school_day(work.due) and @current?.due != work.due { return :no_school }
  if work.start >= @today { return none }

  begun = @current else return :start_has_passed
  if begun.start != work.start { return :start_has_passed }
  if is_no_harder(work, than: begun) { none } else { :already_begun }
}

fn is_no_harder(work: Work, than: Work) -> Bool {
  work.subject_id == than.subject_id and work.due >= than.due and work.minutes <= than.minutes
}

// Whether a teacher could save this with no approval, and its due date is still to come.
pub fn Planner.fits(self, work: Work) -> Bool {
  work.due > @today and @problem(work) is none and @room.overloads(work).is_empty()
}

fn days_apart(a: Date, b: Date) -> Int { (Int(a.day_number()) - b.day_number()).abs() }

// Returns the due date that fits and is nearest to `work`'s own. A tie goes to the later one, which
// gives students more time.
pub fn Planner.nearest_due(self, work: Work) -> Date? {
  claim if result is some(due) { @fits(Work { ..work, due }) }
  claim every due in @term.days() {
    if @fits(Work { ..work, due }) {
      result is some(nearest) and days_apart(nearest, work.due) <= days_apart(due, work.due)
    }
  }

  var best: Date? = none
  for due in @term.days() {
    if best is some(found) and days_apart(found, work.due) < days_apart(due, work.due) { continue }
    if @fits(Work { ..work, due }) { best = due }
  }

  best
}

// No due date helps if the first night is already full. This moves both dates later, by as few days
// as it can, to where the work fits and can be handed out on a school day.
pub fn Planner.postponed(self, work: Work) -> Work? {
  claim if result is some(later) { @fits(later) }

  length = time.days_between(work.start, work.due)
  for start in @term.days() {
    if start <= work.start or not @term.is_school_day(start) { continue }
    later = Work { ..work, start, due: try start.plus_days(length) }
    if @fits(later) { return later }
  }

  none
}
