// Where a coordinator describes the grade.
import ../../../src/groups
import ../../../src/subjects
import ../../../src/terms
import ../layout { Shell }
import ./group_list { GroupList }
import ./subject_list { SubjectList }
import ./term_list { TermList }

view SetupScreen() at "/setup" in Shell {
  live all_terms = await Server.terms.list()
  live all_subjects = await Server.subjects.list()
  live all_groups = await Server.groups.list()

  <title>"Setup"</title>
  <h1>"Setup"</h1>
  <TermList all_terms={@all_terms}/>
  <div class="columns">
    <SubjectList all_subjects={@all_subjects}/>
    <GroupList all_groups={@all_groups} subjects={@all_subjects}/>
  </div>
}
