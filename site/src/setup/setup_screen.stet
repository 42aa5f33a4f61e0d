// Where a coordinator describes the grade.
import ../../../src/subjects
import ../../../src/terms
import ../layout { Shell }
import ./subject_list { SubjectList }
import ./term_list { TermList }

view SetupScreen() at "/setup" in Shell {
  live all_terms = await Server.terms.list()
  live all_subjects = await Server.subjects.list()

  <title>"Setup"</title>
  <h1>"Setup"</h1>
  <TermList all_terms={@all_terms}/>
  <SubjectList all_subjects={@all_subjects}/>
}
