import ./by_hand
import ./drawn { Day, Drawn, Several }
import ./load { artists, scientists }
import ./term { march, spring }
import ./work { with_nights, work_in }

// Each request's id is its position.
fn waitlist_of(asked: [Work], today: Int = 1) -> Waitlist {
  nights = spring().nights()
  requests = List.filled_by(asked.size, i => Pencilled {
    id: "{i}",
    teacher: "Ann",
    title: "Work",
    subject_id: asked[i].subject_id,
    minutes: asked[i].spread(nights),
  })

  Waitlist { today: march(today), nights, requests }
}

fn listed(asked: [Work], work: Work, today: Int = 1, id: Text? = none) -> List<Int> {
  waitlist_of(asked, today: today).lines_for([artists, scientists], id, work).map(it => it.minutes)
}

test "a line of what's also waiting adds up the request's own minutes on the shared nights" {
  essay = work_in("english", 1, 5, 282)
  expect listed([essay], work_in("art", 2, 9, 8)) == [71 + 70 + 70]
  expect listed([essay], work_in("art", 5, 9, 8)) == []
  expect listed([], essay) == []
}

test "a night isn't shared if it has gone, or if either has no minutes on it" {
  (essay, mural) = (work_in("english", 1, 5, 280), work_in("art", 1, 5, 40))
  expect listed([essay], mural, today: 4) == [70]
  expect listed([essay], mural, today: 5) == []
  expect listed([essay], with_nights(mural, [(2, 0)])) == [210]
  expect listed([essay], work_in("art", 1, 5, 1)) == [70]
  expect listed([with_nights(essay, [(2, 0)])], work_in("art", 2, 3, 40)) == []
}

test "a night is only shared if one group takes both subjects" {
  subjects: [Str] = ["art", "biology", "english", "latin"]
  asked = List.filled_by(subjects.size, i => work_in(subjects[i], 1, 2, 70 + i))
  expect listed(asked, work_in("art", 1, 2, 5)) == [70, 72]
  expect listed(asked, work_in("english", 1, 2, 5)) == [70, 71, 72]
  expect listed(asked, work_in("latin", 1, 2, 5)) == []
}

test "an assignment's own request isn't listed as also waiting" {
  asked = [work_in("art", 1, 2, 70), work_in("art", 1, 2, 80)]
  expect listed(asked, asked[0], id: "0") == [80]
}

test "what's also waiting has the same minutes as a slow model" (
  today: Day,
  own: Drawn,
  others: Several,
) {
  (work, asked) = (own.work(), others.map(it => it.work()))
  expect listed(asked, work, today: today) == asked.filter_map(
    other => by_hand.shared_minutes(spring(), march(today), [artists, scientists], work, other)
  )
}
