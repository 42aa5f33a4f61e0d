// Where a coordinator describes the grade.
import ../../../src/subjects
import ../layout { Shell }
import ./subject_list { SubjectList }

view SetupScreen() at "/setup" in Shell {
  live all_subjects = await Server.subjects.list()

  <title>"Setup"</title>
  <h1>"Setup"</h1>
  <SubjectList all_subjects={@all_subjects}/>
}
