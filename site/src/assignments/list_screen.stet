// A term's assignments, as a table.
import router
import ../../../src/calendar
import ../layout { Shell }
import ../term_header { NotSetUp, TermHeader }
import ./assignment_table { AssignmentTable }

view AssignmentsScreen(term: Text? = none, edit mine: Bool = false) at "/assignments" in Shell {
  live found = await Server.calendar.plan(term)

  if @found is some(plan) {
    <TermHeader title="Assignments" plan={plan} on.pick={router.push("/assignments?term={value}")}/>
    <AssignmentTable plan={plan} only_mine={edit @mine}/>
  } else {
    <NotSetUp message="There's no term to plan yet."/>
  }
}
