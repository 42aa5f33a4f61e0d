// These tests break each rule on purpose. The mutations never do, so nothing else would notice if a
// rule were weakened or removed.
import time
import unicode
import ../share/term { march, spring }
import ../share/work { with_nights, work_in }

// The limit is 60 minutes, and Ann's sketch takes 50 of them on March 1 and 2. She has asked to
// rush it into one night.
pub fn sample_state() -> State {
  var sample = State {}
  sample.subjects.put("art", SavedSubject { name: "Art", color: 0 })
  sample.terms.put("spring", SavedTerm { term: spring() })
  sample.groups.put("artists", group_taking("art"))
  sample.assignments.put("sketch", set_by("ann", work_in("art", 1, 3, 100)))
  sample.assignments.put("mural", set_by("bo", work_in("art", 22, 23, 10)))
  sample.requests.put("sketch", Private("ann", rush()))
  sample
}

fn rush() -> Request {
  Request {
    term_id: "spring",
    details: Details { title: "Work", work: work_in("art", 1, 2, 100) },
    reason: "Please",
  }
}

pub fn set_by(teacher_id: Str, work: Work) -> SavedAssignment {
  SavedAssignment { teacher_id, term_id: "spring", details: Details { title: "Work", work } }
}

fn group_taking(subject_id: Str) -> SavedGroup {
  SavedGroup { group: Group { name: "Artists", students: 12, subject_ids: [subject_id] } }
}

// Cora is the coordinator, and everyone else is a teacher.
fn is_allowed(user_id: Str, make_edit: fn(edit State)) -> Bool {
  is_allowed_from(sample_state(), user_id, make_edit)
}

fn is_allowed_from(before: State, user_id: Str, make_edit: fn(edit State)) -> Bool {
  is_allowed_at(noon(1), before, user_id, make_edit)
}

// The day is one of March.
pub fn noon(day: Int) -> Moment { time.parse("{march(day)}T12:00:00Z") else never }

pub fn is_allowed_at(now: Moment, before: State, user_id: Str, make_edit: fn(edit State)) -> Bool {
  role = if user_id == "cora" { Role.coordinator } else { Role.teacher }
  var after = copy before, tx = saved_state.fake_tx(user_id, now, role.rank())
  make_edit(edit after)
  saved_state.run_rules(before, after, edit tx)
  tx.broken_rule is none
}

test "only a coordinator sets someone else's name" {
  expect is_allowed(each("ann", "cora"), db => db.names.put("ann", "Ann"))
  expect not is_allowed("bo", db => db.names.put("ann", "Ann"))
}

test "nobody takes a name that's in use, however it's spelled" {
  var before = sample_state()
  before.names.put("zoe", "Zoë Okafor")
  if each(false, true) { before.names.put("bo", "Bo") }

  who = each("bo", "cora")
  twins: [UserName] = [
    "Zoë Okafor",
    "ZOË OKAFOR",
    " Zoë  Okafor ",
    "Zoë\u{a0}Okafor",
    "Zo\u{200b}ë Okafor\u{ad}",
    "Zoe\u{308} Okafor",
  ]

  for twin in twins {
    expect not is_allowed_from(before, who, db => db.names.put("bo", twin))
  }

  expect is_allowed_from(before, who, db => db.names.put("bo", "Zoë B. Okafor"))
  expect is_allowed_from(before, "zoe", db => db.names.put("zoe", "ZOË OKAFOR"))
}

fn may_take(name: UserName, beside: UserName) -> Bool {
  var before = State {}
  before.names.put("ann", beside)
  is_allowed_from(before, "bo", db => db.names.put("bo", name))
}

test "a character only tells two names apart if it shows, and only controls are refused" {
  set_time_limit(2m)
  for code in 0..0x3200 {
    c = Char(code)
    is_control = code is 0..=0x1f | 0x7f..=0x9f | 0x202a..=0x202e | 0x2066..=0x2069
    shows = not (is_control or c.is_space() or code == 0x2800 or unicode.is_default_ignorable(c))
    expect may_take("Bo{c}b", beside: "Ann") == not is_control
    expect may_take("Ann{c}", beside: "Ann") == shows
    expect may_take("Ann", beside: "Ann{c}") == shows
  }
}

test "two people who already share a name may keep it, or change it" {
  var before = sample_state()
  for id in ["ann", "bo"] { before.names.put(id, "Smith") }
  expect is_allowed_from(before, "bo", db => db.names.put("bo", each("Smith", "B. Smith")))
}

test "only a coordinator changes the setup" {
  who = each("cora", "ann")
  music = SavedSubject { name: "Music", color: 1 }
  expect is_allowed(who, db => db.subjects.put("music", music)) == (who == "cora")
  expect is_allowed(who, db => db.groups.remove("artists")) == (who == "cora")
  looser = SavedTerm { term: Term { ..spring(), nightly_limit: 600 } }
  expect is_allowed(who, db => db.terms.put("spring", looser)) == (who == "cora")
}

test "a group's subjects exist" {
  expect not is_allowed("cora", db => db.groups.put("artists", group_taking("latin")))
  expect not is_allowed("cora", db => db.subjects.remove("art"))
}

test "nobody moves someone else's work, takes it over, or writes in their name" {
  (who, work) = (each("ann", "bo", "cora"), work_in("art", 8, 9, 10))
  expect is_allowed(who, db => db.assignments.put(each("sketch", "new"), set_by("ann", work)))
    == (who == "ann")
  expect is_allowed(who, db => db.assignments.put("sketch", set_by(who, work))) == (who == "ann")
}

test "only its teacher or a coordinator removes work" {
  who = each("ann", "bo", "cora")
  expect is_allowed(who, db => db.assignments.remove("sketch")) == (who != "bo")
}

test "no work takes a group over the limit unapproved" {
  who = each("bo", "cora")
  expect is_allowed(who, db => db.assignments.put("new", set_by(who, work_in("art", 2, 3, 10))))
  expect not is_allowed(who, db => db.assignments.put("new", set_by(who, work_in("art", 2, 3, 11))))
}

test "no work changes subject over the limit unapproved" {
  var before = sample_state()
  before.subjects.put("english", SavedSubject { name: "English", color: 1 })
  artists = Group { name: "Artists", students: 12, subject_ids: ["art", "english"] }
  before.groups.put("artists", SavedGroup { group: artists })
  before.assignments.put("sketch", set_by("ann", work_in("english", 1, 2, 100)))
  before.assignments.put("mural", set_by("bo", work_in("art", 22, 23, 90)))

  (subject, minutes) = (each("art", "english"), each(60, 61, 100))
  changed = set_by("ann", work_in(subject, 1, 2, minutes))
  expect is_allowed_from(before, "ann", db => answer_with(edit db, changed))
    == (subject == "english" or minutes == 60)

  approved = SavedAssignment { ..set_by("ann", rush().details.work), approver_id: "cora" }
  expect is_allowed_from(before, "cora", db => answer_with(edit db, approved))
}

test "no work starts in the past, unless it had begun and keeps the nights that have gone" {
  cases = [
    ("sketch", work_in("art", 1, 3, 100), true),
    ("sketch", with_nights(work_in("art", 1, 9, 101), [(1, 50), (2, 50), (3, 0)]), true),
    ("sketch", with_nights(work_in("art", 1, 9, 100), [(1, 50), (2, 49), (3, 0)]), false),
    ("sketch", work_in("art", 1, 9, 99), false),
    ("sketch", work_in("art", 4, 9, 101), true),
    ("new", work_in("art", 4, 5, 10), true),
    ("new", work_in("art", 3, 5, 10), false),
    ("sketch", work_in("art", 2, 9, 100), false),
    ("sketch", work_in("art", 1, 9, 101), false),
    ("sketch", work_in("art", 1, 2, 10), false),
    ("sketch", work_in("english", 1, 3, 100), false),
  ]

  var before = sample_state()
  before.subjects.put("english", SavedSubject { name: "English", color: 1 })
  for (id, work, is_fine) in cases {
    saved = set_by("ann", work)
    asked = Private("ann", Request { ..rush(), details: saved.details })
    expect is_allowed_at(noon(4), before, "ann", db => db.assignments.put(id, saved)) == is_fine
    expect is_allowed_at(noon(4), before, "ann", db => db.requests.put(id, asked)) == is_fine
  }

  declined = Private("ann", Request { ..rush(), refusal: "Too late" })
  expect is_allowed_at(noon(4), before, "cora", db => db.requests.put("sketch", declined))
}

test "no approval and no save adds minutes to a night that has gone" {
  longer = set_by("ann", with_nights(work_in("art", 1, 5, 120), [(1, 50), (2, 50)]))
  var before = sample_state()
  before.requests.put("sketch", Private("ann", Request { ..rush(), details: longer.details }))

  // The sketch has no minutes on March 3 yet.
  (today, approved) = (each(3, 4), SavedAssignment { ..longer, approver_id: "cora" })
  expect is_allowed_at(noon(today), before, "cora", db => answer_with(edit db, approved))
    == (today == 3)

  var after = copy before
  answer_with(edit after, each(longer, approved))
  expect rules.spares_the_past(before, after, noon(today)) == (today == 3)
}

test "all work has a subject, and school nights in its term" {
  lost = each(work_in("art", 5, 8, 10), work_in("art", 25, 29, 10), work_in("latin", 8, 9, 10))
  expect not is_allowed("ann", db => db.assignments.put("new", set_by("ann", lost)))
  expect not is_allowed("cora", db => db.terms.remove("spring"))
  later = SavedTerm { term: Term { ..spring(), first_day: march(2) } }
  expect not is_allowed("cora", db => db.terms.put("spring", later))
  expect not is_allowed("cora", db => {
    db.groups.remove("artists")
    db.subjects.remove("art")
  })
}

test "set minutes don't exceed their total" {
  minutes = each(10, 11)
  work = with_nights(work_in("art", 8, 16, 30), [(8, 20), (each(9, 10), minutes)])
  expect is_allowed("ann", db => db.assignments.put("new", set_by("ann", work))) == (minutes == 10)
}

fn answer_with(edit db: State, saved: SavedAssignment) {
  db.assignments.put("sketch", saved)
  db.requests.remove("sketch")
}

test "only a coordinator approves work, and only as it was asked for" {
  who = each("ann", "bo", "cora")
  approved = SavedAssignment {
    ..set_by("ann", rush().details.work),
    approver_id: each(who, "cora"),
  }

  expect is_allowed(who, db => answer_with(edit db, approved)) == (who == "cora")
  moved = SavedAssignment { ..set_by("ann", work_in("art", 2, 3, 100)), approver_id: who }
  expect not is_allowed(who, db => answer_with(edit db, moved))
}

test "an approval may move a start that has passed to today, and change nothing else" {
  var before = sample_state()
  asked = set_by("ann", work_in("art", 2, 9, 900)).details
  before.requests.put("sketch", Private("ann", Request { ..rush(), details: asked }))

  (today, start, due, minutes) = (each(1, 3), each(1, 2, 3, 4), each(9, 15), each(900, 901))
  approved = SavedAssignment {
    ..set_by("ann", work_in("art", start, due, minutes)),
    approver_id: "cora",
  }

  expect is_allowed_at(noon(today), before, "cora", db => answer_with(edit db, approved))
    == (start == max(2, today) and due == 9 and minutes == 900)
}

test "an approval keeps the settings that were asked for" {
  var before = sample_state()
  unset = work_in("art", 15, 19, 900)
  asked = set_by("ann", with_nights(unset, [(16, 20)])).details
  before.requests.put("sketch", Private("ann", Request { ..rush(), details: asked }))

  choices: List<List<(Int, Int)>> = [[(16, 20)], [], [(16, 21)], [(16, 20), (17, 0)]]
  for i, settings in choices {
    approved = SavedAssignment {
      ..set_by("ann", with_nights(unset, settings)),
      approver_id: "cora",
    }

    expect is_allowed_from(before, "cora", db => answer_with(edit db, approved)) == (i == 0)
  }
}

test "an approval can't leave its request waiting, to be used again" {
  approved = SavedAssignment { ..set_by("ann", rush().details.work), approver_id: "cora" }
  expect not is_allowed("cora", db => db.assignments.put("sketch", approved))
}

test "a coordinator has to ask first, like anyone else" {
  unasked = SavedAssignment {
    ..set_by("cora", work_in("art", 2, 3, each(10, 11))),
    approver_id: "cora",
  }

  expect not is_allowed("cora", db => db.assignments.put("new", unasked))
}

test "a request that was declined can't be approved" {
  var declined = sample_state()
  declined.requests.put("sketch", Private("ann", Request { ..rush(), refusal: "No" }))
  approved = SavedAssignment { ..set_by("ann", rush().details.work), approver_id: "cora" }
  expect not is_allowed_from(declined, "cora", db => answer_with(edit db, approved))
}

test "an old approval doesn't let work over another term's limit" {
  approved = SavedAssignment { ..set_by("ann", rush().details.work), approver_id: "cora" }
  var before = sample_state()
  before.assignments.put("sketch", approved)
  before.terms.put("twin", SavedTerm { term: spring() })

  renamed = SavedAssignment { ..approved, details: Details { ..approved.details, title: "New" } }
  expect is_allowed_from(before, "ann", db => db.assignments.put("sketch", renamed))
  carried = SavedAssignment { ..approved, term_id: "twin" }
  expect not is_allowed_from(before, "ann", db => db.assignments.put("sketch", carried))
}

test "only its teacher words a request, and only a coordinator declines it" {
  who = each("ann", "bo", "cora")
  reworded = Request { ..rush(), reason: "Because" }
  expect is_allowed(who, db => db.requests.put("sketch", Private("ann", reworded)))
    == (who == "ann")
  expect is_allowed(who, db => db.requests.put("sketch", Private(who, reworded))) == (who == "ann")
  expect is_allowed(who, db => db.requests.remove("sketch")) == (who != "bo")

  (declined, twisted) = (Request { ..rush(), refusal: "No" }, Request { ..reworded, refusal: "No" })
  expect is_allowed(who, db => db.requests.put("sketch", Private("ann", declined)))
    == (who == "cora")
  expect not is_allowed(who, db => db.requests.put("sketch", Private("ann", twisted)))
}

test "a request that's late or declined may take a title from its teacher, and nothing more" {
  var before = sample_state()
  before.assignments.remove("sketch")
  was = Request { ..rush(), refusal: each(none, some("No")) }
  before.requests.put("sketch", Private("ann", was))

  retitled = Request { ..was, details: Details { ..was.details, title: "New" } }
  changes = [
    retitled,
    Request { ..retitled, reason: "Because" },
    Request { ..retitled, refusal: "Yes" },
    Request { ..retitled, details: Details { title: "New", work: work_in("art", 1, 2, 101) } },
  ]

  who = each("ann", "bo", "cora")
  for i, request in changes {
    expect is_allowed_at(
      noon(4),
      before,
      who,
      db => db.requests.put("sketch", Private("ann", request)),
    ) == (who == "ann" and i == 0)
  }
}

test "a request and its assignment have the same teacher" {
  expect not is_allowed("cora", db => db.requests.put("mural", Private("cora", rush())))
  expect is_allowed("bo", db => db.requests.put("mural", Private("bo", rush())))
}
