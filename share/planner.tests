import ./by_hand
import ./drawn { Course, Day, Drawn, Several }
import ./load { artists, scientists }
import ./term { Break, Weekdays, march, spring }
import ./work { work_in }

pub fn planner_beside(
  others: [Work],
  today: Int = 1,
  current: Work? = none,
  term: Term = spring(),
) -> Planner {
  var placed = others.map(work => Placed { id: "other", work })
  if current is some(work) { placed.push(Placed { id: "own", work }) }
  Planner(term, march(today), [artists, scientists], placed, "own")
}

test "dates that can never work are told apart" {
  planner = planner_beside([], today: 3)
  expect planner.problem(work_in("art", 3, 5, 60)) is none
  expect planner.problem(work_in("art", 22, 29, 60)) == :outside_term
  expect planner.problem(work_in("art", each(5, 8), 5, 60)) == :due_too_soon
  expect planner.problem(work_in("art", 5, 8, 60)) == :no_nights
  expect planner.problem(work_in("art", 3, each(6, 11), 60)) == :no_school
  expect planner.problem(work_in("art", 2, 5, 60)) == :start_has_passed
}

test "work that has begun keeps its gone nights, or else is restarted" {
  planner = planner_beside([], today: 3, current: work_in("art", 1, 8, 60))
  expect problem_of(planner, work_in("art", 1, each(4, 5, 8, 9), each(30, 59, 60, 61))) is none
  expect problem_of(planner, work_in("art", 1, 3, 30)) is none
  expect problem_of(planner, work_in("english", 3, 4, 500)) is none
  expect problem_of(planner, work_in("art", 1, 9, 29)) == :over_the_total
  expect problem_of(planner, work_in("art", 1, 3, 31)) == :under_the_total
  expect problem_of(planner, work_in("art", 1, 2, 15)) == :changes_the_past
  expect problem_of(planner, work_in("english", 1, 8, 60)) == :already_begun
  expect problem_of(planner, work_in("art", 2, 8, 60)) == :start_has_passed
}

fn problem_of(planner: Planner, entered: Work) -> Problem? {
  planner.problem(planner.as_saved(entered))
}

test "work may keep a due date that a break has since covered" {
  work = work_in("art", 8, 11, 60)
  expect planner_beside([], current: work).problem(work) is none
}

test "the nearest due date skips weekends and breaks" {
  expect planner_beside([]).nearest_due(work_in("art", 1, 5, 300)) == march(9)
  expect planner_beside([]).nearest_due(work_in("art", 1, 5, 301)) == march(15)
}

test "the nearest due date may be earlier, and a tie goes to the later one" {
  essay = work_in("english", 1, 3, 60)
  expect planner_beside([work_in("art", 2, 3, 45)]).nearest_due(essay) == march(2)
  expect planner_beside([work_in("art", 2, 3, 40)]).nearest_due(essay) == march(4)
}

test "a due date that has passed isn't suggested" {
  planner = planner_beside([work_in("art", 2, 3, 60)], today: 4, current: work_in("art", 1, 2, 60))
  expect planner.nearest_due(work_in("art", 1, each(2, 3, 4), 60)) == march(5)
}

test "if the first night is full, only a later start helps" {
  (planner, essay) = (planner_beside([work_in("art", 1, 3, 120)]), work_in("english", 1, 4, 60))
  expect planner.nearest_due(essay) is none
  expect planner.postponed(essay) == work_in("english", 15, 18, 60)
  expect planner.postponed(work_in("english", 1, 4, 181)) is none
}

fn expect_the_model_agrees(term: Term, others: [Work], current: Work?, work: Work) {
  // Work with a new subject is judged as new work is.
  own: List<Work> = if current is some(was) and was.subject_id == work.subject_id {
    [was]
  } else {
    []
  }

  expect planner_beside(others, current: current, term: term).room.overloads(work)
    == by_hand.overloads(term, [artists, scientists], others + own, others + [work])
}

test "the warnings name the same groups, nights and totals as a slow model" (
  first: Drawn,
  second: Drawn,
  new: Drawn,
) {
  expect_the_model_agrees(spring(), [first.work(), second.work()], none, new.work())
}

type Limit = Int where 1 <= it <= 300

test "an edit's warnings match a slow model, whatever the limit, the nights and the break" (
  nightly_limit: Limit,
  homework_nights: Weekdays,
  pause: (Day, Day),
  others: Several,
  current: Drawn,
  wanted: Drawn,
) {
  (first_day, last_day) = (march(min(pause.0, pause.1)), march(max(pause.0, pause.1)))
  breaks: List<Break> = [Break { id: 1, name: "Break", first_day, last_day }]
  term = Term { ..spring(), nightly_limit, homework_nights, breaks }
  (beside, was) = (others.map(it => it.work()), current.work())

  // Two drawn works seldom share a heavy night, so the edit also stays where it is.
  for course in Course.all {
    for edited in [wanted, current] {
      expect_the_model_agrees(term, beside, was, Drawn { ..edited, course }.work())
    }
  }
}
