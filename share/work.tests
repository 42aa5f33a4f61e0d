import ./term { march, spring }

// The dates are days of March.
pub fn work_in(subject_id: Str, start: Int, due: Int, minutes: Int) -> Work {
  Work { subject_id, start: march(start), due: march(due), minutes }
}

test "leftover minutes go to the earliest nights" {
  expect work_in("art", 1, 5, 102).spread(spring().nights())[..5] == [26, 26, 25, 25, 0]
}

test "the start date's night counts, and the due date's doesn't" {
  expect work_in("art", 2, 4, 45).spread(spring().nights())[..4] == [0, 23, 22, 0]
}

test "weekends and breaks get no minutes" {
  expect work_in("art", 6, 16, 100).spread(spring().nights())[3..8] == [0, 34, 33, 33, 0]
}

test "with fewer minutes than nights, the last nights are free" {
  expect work_in("art", 1, 5, 2).spread(spring().nights())[..4] == [1, 1, 0, 0]
}

test "work with no school night adds nothing" {
  expect work_in("art", each(5, 8, 9), 8, 60).spread(spring().nights()).sum() == 0
}
