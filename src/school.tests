// The small school that most scenes begin with.
import calls { Edit, ExportCall }
import server/scenarios { TestClient }
import ../share/grade { Group }
import ../share/plan { Assignment, Details }
import ../share/term { spring }
import ../share/work { Work }
import ./account { signed_in }
import ./assignments
import ./calendar
import ./groups
import ./people { invited }
import ./subjects
import ./terms

// Cora is the coordinator, and Ann and Bo are teachers. The texts are ids.
pub data School {
  cora: TestClient,
  ann: TestClient,
  bo: TestClient,
  term_id: Text,
  art: Text,
  biology: Text,
  english: Text,
}

// The term is `spring`, whose limit is 60 minutes. Both groups take English.
pub fn open_school() -> School {
  cora = signed_in("admin")
  term_id = cora.send(Server.terms.add(spring()))
  art = cora.send(Server.subjects.add("Art"))
  biology = cora.send(Server.subjects.add("Biology"))
  english = cora.send(Server.subjects.add("English"))
  cora.send(Server.groups.add(Group { name: "Artists", students: 12, subject_ids: [art, english] }))
  cora.send(Server.groups.add(Group {
    name: "Scientists",
    students: 20,
    subject_ids: [biology, english],
  }))

  School { cora, ann: invited("Ann").0, bo: invited("Bo").0, term_id, art, biology, english }
}

// Puts an assignment on the calendar, and returns its id.
pub fn School.assign(self, teacher: TestClient, title: Str, work: Work) -> Text {
  teacher.send(Server.assignments.add(@term_id, Details { title, work }))
}

pub fn School.assignments(self) -> List<Assignment> {
  @cora.send(Server.calendar.plan(@term_id))?.assignments else panic("the term exists")
}

pub fn School.titles(self) -> List<Text> { @assignments().map(it => it.details.title) }

// The call that changes an assignment's work, from a form that began with `was`.
pub fn moving(id: Str, was: Details, work: Work) -> ExportCall<Details> {
  Server.assignments.update(id, Edit.of(was, Details { ..was, work }))
}
