// The small school that most scenes begin with.
import calls { Edit, ExportCall, Seen }
import server/scenarios { TestClient }
import ../share/assignment_form { Entries }
import ../share/grade { Group }
import ../share/plan { Assignment, Details, Remark }
import ../share/term { Term, spring }
import ../share/work { Work, minutes_of, work_in }
import ./account { signed_in }
import ./assignments
import ./calendar
import ./groups
import ./people { invited }
import ./requests { ShownRequest }
import ./subjects
import ./terms

// Cora is the coordinator, and Ann and Bo are teachers. The texts are ids.
pub data School {
  cora: TestClient,
  ann: TestClient,
  bo: TestClient,
  term_id: Text,
  art: Text,
  biology: Text,
  english: Text,
}

// The term is `spring`, whose limit is 60 minutes. Both groups take English.
pub fn open_school() -> School {
  cora = signed_in("admin")
  term_id = cora.send(Server.terms.add(spring()))
  art = cora.send(Server.subjects.add("Art"))
  biology = cora.send(Server.subjects.add("Biology"))
  english = cora.send(Server.subjects.add("English"))
  cora.send(Server.groups.add(Group { name: "Artists", students: 12, subject_ids: [art, english] }))
  cora.send(Server.groups.add(Group {
    name: "Scientists",
    students: 20,
    subject_ids: [biology, english],
  }))

  School { cora, ann: invited("Ann").0, bo: invited("Bo").0, term_id, art, biology, english }
}

// The same school, with these minutes on its calendar:
//
//     March                  1   2   3   4   8   15
//     Ann's essay (English)  26  26  25  25
//     Bo's lab (Biology)             34  33  33
//     Bo's sketch (Art)                          60
pub fn busy_school() -> School {
  school = open_school()
  _ = school.assign(school.bo, "Sketch", work_in(school.art, 15, 16, 60))
  _ = school.assign(school.ann, "Essay", work_in(school.english, 1, 5, 102))
  _ = school.assign(school.bo, "Lab report", work_in(school.biology, 3, 9, 100))
  school
}

pub fn School.set_limit(self, nightly_limit: Int) {
  saved = @cora.send(Server.terms.one(@term_id))
  _ = @cora.send(Server.terms.update(@term_id, Edit.of(saved, Term { ..saved, nightly_limit })))
}

pub fn School.set_term(self, term: Term) {
  _ = @cora.send(
    Server.terms.update(@term_id, Edit.of(@cora.send(Server.terms.one(@term_id)), term))
  )
}

// Puts an assignment on the calendar, and returns its id.
pub fn School.assign(self, teacher: TestClient, title: Str, work: Work) -> Text {
  teacher.send(Server.assignments.add(@term_id, Entries { title, work }, none))
}

// Asks for approval, and returns the id that the assignment would have.
pub fn School.ask(self, teacher: TestClient, title: Str, work: Work) -> Text {
  teacher.send(
    Server.assignments.add(@term_id, Entries { title, work }, "It's for the exam board.")
  )
}

// Ann asks for 70 minutes of English on each of March 1 to 4. This returns the id and the details.
pub fn ask_for_essay(school: School) -> (Text, Details) {
  essay = Details { title: "Essay", work: work_in(school.english, 1, 5, 280) }
  (school.ask(school.ann, essay.title, essay.work), essay)
}

// Ann asks to give her assignment this work.
pub fn School.ask_to_change(self, id: Str, work: Work) {
  opened = @ann.send(Server.assignments.open(id))
  asking = edit_of(opened.details, Details { ..opened.details, work })
  _ = @ann.send(Server.assignments.update(id, asking, "Please", seen_reason: copy opened.reason))
}

// Ann puts `placed` on the calendar, and asks for `wanted` in its place. This returns the id.
pub fn School.assign_then_ask(self, title: Str, placed: Work, wanted: Work) -> Text {
  id = @assign(@ann, title, placed)
  @ask_to_change(id, wanted)
  id
}

pub fn first_waiting(school: School) -> ShownRequest {
  school.cora.send(Server.requests.waiting())[0]
}

pub fn School.approve_first(self) {
  @cora.send(Server.requests.approve(Seen.of(first_waiting(self))))
}

pub fn School.decline_first(self, reply: Remark) {
  @cora.send(Server.requests.decline(Seen.of(first_waiting(self)), reply))
}

// Each group's minutes on March 1 to 4.
pub fn School.first_week(self) -> List<List<Int>> {
  plan = @cora.send(Server.calendar.plan(@term_id)) else panic("the term exists")
  plan.loads().map(load => load.minutes[..4])
}

pub fn School.assignments(self) -> List<Assignment> {
  @cora.send(Server.calendar.plan(@term_id))?.assignments else panic("the term exists")
}

pub fn School.titles(self) -> List<Text> { @assignments().map(it => it.details.title) }

pub fn School.assignment(self, id: Str) -> Assignment {
  @assignments().first_where(it => it.id == id) else panic("it's on the calendar")
}

// An assignment's minutes, night by night, as Bo is sent them.
pub fn School.nights_of(self, id: Str) -> List<Int> {
  plan = @bo.send(Server.calendar.plan(@term_id)) else panic("the term exists")
  minutes_of(plan.assignment(id)?.details.work else panic("it's on the calendar"), term: plan.term)
}

// Ann gives her assignment this work, with no reason.
pub fn School.change(self, id: Str, work: Work) {
  _ = @ann.send(moving(id, @ann.send(Server.assignments.open(id)).details, work))
}

pub fn School.rename(self, id: Str, title: Str) {
  was = @ann.send(Server.assignments.open(id)).details
  _ = @ann.send(Server.assignments.update(id, edit_of(was, Details { ..was, title }), none))
}

// The call that changes an assignment's work, from a form that began with `was`.
pub fn moving(id: Str, was: Details, work: Work) -> ExportCall<Entries> {
  Server.assignments.update(id, edit_of(was, Details { ..was, work }), none)
}

// What the editor sends if it began with `was`.
pub fn edit_of(was: Details, now: Details) -> Edit<Entries> {
  Edit.of(Entries.of(was), Entries.of(now))
}
