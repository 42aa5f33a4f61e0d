pub fn march(day: Int) -> Date { Date.of(2027, 3, day) else panic("March has no day {day}") }

// Four weeks from Monday, March 1, which is the day on which a scene starts. Its nights are the 1st
// to 4th, the 8th and 9th, the 15th to 18th, and the 22nd to 25th.
pub fn spring() -> Term {
  Term {
    name: "Spring",
    first_day: march(1),
    last_day: march(26),
    nightly_limit: 60,
    breaks: [Break { id: 1, name: "Field trip", first_day: march(10), last_day: march(12) }],
  }
}

test "school nights leave out breaks and the weekdays that aren't ticked" {
  expect spring().nights() == [1, 2, 3, 4, 8, 9, 15, 16, 17, 18, 22, 23, 24, 25].map(march)
  weekends = Term { ..spring(), homework_nights: [:sunday, :friday] }
  expect weekends.nights() == [5, 7, 14, 19, 21, 26].map(march)
}

test "school days are the term's weekdays outside its breaks" {
  expect spring().is_school_day(march(each(1, 5, 9, 15, 26)))
  expect not spring().is_school_day(march(each(6, 7, 10, 12, 29)))
}
