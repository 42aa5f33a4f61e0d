// The small school that most scenes begin with.
import server/scenarios { TestClient }
import ../share/grade { Group }
import ../share/term { spring }
import ./account { signed_in }
import ./groups
import ./people { invited }
import ./subjects
import ./terms

// Cora is the coordinator, and Ann and Bo are teachers. The texts are ids.
pub data School {
  cora: TestClient,
  ann: TestClient,
  bo: TestClient,
  term_id: Text,
  art: Text,
  biology: Text,
  english: Text,
}

// The term is `spring`, whose limit is 60 minutes. Both groups take English.
pub fn open_school() -> School {
  cora = signed_in("admin")
  term_id = cora.send(Server.terms.add(spring()))
  art = cora.send(Server.subjects.add("Art"))
  biology = cora.send(Server.subjects.add("Biology"))
  english = cora.send(Server.subjects.add("English"))
  cora.send(Server.groups.add(Group { name: "Artists", students: 12, subject_ids: [art, english] }))
  cora.send(Server.groups.add(Group {
    name: "Scientists",
    students: 20,
    subject_ids: [biology, english],
  }))

  School { cora, ann: invited("Ann").0, bo: invited("Bo").0, term_id, art, biology, english }
}
