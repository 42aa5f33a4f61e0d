// These tests break each rule on purpose. The mutations never do, so nothing else would notice if a
// rule were weakened or removed.
import ../share/term { spring }

fn sample_state() -> State {
  var sample = State {}
  sample.subjects.put("art", SavedSubject { name: "Art", color: 0 })
  sample.terms.put("spring", SavedTerm { term: spring() })
  sample.groups.put("artists", group_taking("art"))
  sample
}

fn group_taking(subject_id: Str) -> SavedGroup {
  SavedGroup { group: Group { name: "Artists", students: 12, subject_ids: [subject_id] } }
}

// Cora is the coordinator, and everyone else is a teacher.
fn is_allowed(user_id: Str, make_edit: fn(edit State)) -> Bool {
  role = if user_id == "cora" { Role.coordinator } else { Role.teacher }
  before = sample_state()
  var after = copy before, tx = saved_state.fake_tx(user_id, Moment.epoch(), role.rank())
  make_edit(edit after)
  saved_state.run_rules(before, after, edit tx)
  tx.broken_rule is none
}

test "only a coordinator sets someone else's name" {
  expect is_allowed(each("ann", "cora"), db => db.names.put("ann", "Ann"))
  expect not is_allowed("bo", db => db.names.put("ann", "Ann"))
}

test "only a coordinator changes the setup" {
  who = each("cora", "ann")
  music = SavedSubject { name: "Music", color: 1 }
  expect is_allowed(who, db => db.subjects.put("music", music)) == (who == "cora")
  expect is_allowed(who, db => db.groups.remove("artists")) == (who == "cora")
  looser = SavedTerm { term: Term { ..spring(), nightly_limit: 600 } }
  expect is_allowed(who, db => db.terms.put("spring", looser)) == (who == "cora")
}

test "a group's subjects exist" {
  expect not is_allowed("cora", db => db.groups.put("artists", group_taking("latin")))
  expect not is_allowed("cora", db => db.subjects.remove("art"))
}
