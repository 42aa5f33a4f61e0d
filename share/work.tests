import ./by_hand
import ./drawn { Day }
import ./term { Break, Term, Weekdays, march, spring }
import ./words

// The dates are days of March.
pub fn work_in(subject_id: Str, start: Int, due: Int, minutes: Int) -> Work {
  Work { subject_id, start: march(start), due: march(due), minutes }
}

// Each setting is a day of March, and its minutes.
pub fn with_nights(work: Work, settings: [(Int, Int)]) -> Work {
  Work {
    ..work,
    set_nights: settings.map(((day, minutes)) => SetNight { night: march(day), minutes }),
  }
}

// The minutes of the work's own nights, in order.
pub fn minutes_of(work: Work, term: Term = spring()) -> List<Int> {
  work.night_by_night(term.nights()).map(it => it.minutes)
}

// Spring, with another break.
pub fn spring_without(first: Int, last: Int) -> Term {
  pause = Break { id: 2, name: "Holiday", first_day: march(first), last_day: march(last) }
  Term { ..spring(), breaks: spring().breaks + [pause] }
}

test "leftover minutes go to the earliest nights" {
  expect work_in("art", 1, 5, 102).spread(spring().nights())[..5] == [26, 26, 25, 25, 0]
}

test "the start date's night counts, and the due date's doesn't" {
  expect work_in("art", 2, 4, 45).spread(spring().nights())[..4] == [0, 23, 22, 0]
}

test "weekends and breaks get no minutes" {
  expect work_in("art", 6, 16, 100).spread(spring().nights())[3..8] == [0, 34, 33, 33, 0]
}

test "with fewer minutes than nights, the last nights are free" {
  expect work_in("art", 1, 5, 2).spread(spring().nights())[..4] == [1, 1, 0, 0]
}

test "work with no school night adds nothing" {
  expect work_in("art", each(5, 8, 9), 8, 60).spread(spring().nights()).sum() == 0
}

test "the rest of the total is spread over the unset nights" {
  essay = work_in("english", 1, 5, 200)
  expect minutes_of(with_nights(essay, [(2, 21)])) == [60, 21, 60, 59]
  expect minutes_of(with_nights(essay, [(2, 0)])) == [67, 0, 67, 66]
  expect minutes_of(with_nights(essay, [(4, 200)])) == [0, 0, 0, 200]
  expect words.pace(with_nights(essay, [(2, 21)]), spring().nights()) == "4 nights of 21–60 min"
}

test "minutes that lose their night go to the unset nights, or else on top of the set ones" {
  essay = with_nights(work_in("english", 15, 19, 120), [(15, 10), (16, 50)])
  expect minutes_of(essay) == [10, 50, 30, 30]
  expect minutes_of(essay, term: spring_without(16, 16)) == [10, 55, 55]
  expect minutes_of(essay, term: spring_without(17, 18)) == [40, 80]
  expect minutes_of(Work { ..essay, minutes: 121 }, term: spring_without(17, 18)) == [41, 80]
}

type Portion = Int where 0 <= it <= 70
type Settings = List<(Day, Portion)> where it.size <= 8

test "set nights are spread as a slow model spreads them, whichever nights the term has" (
  homework_nights: Weekdays,
  dates: (Day, Day),
  settings: Settings,
  rest: Portion,
) {
  total = max(1, settings.sum(it => it.1) + rest)
  unset = work_in("art", min(dates.0, dates.1), max(dates.0, dates.1), total)
  work = with_nights(unset, settings.map(it => (Int(it.0), Int(it.1))))
  term = Term { ..spring(), homework_nights }
  expect work.spread(term.nights()) == by_hand.shares(term, work)
}
