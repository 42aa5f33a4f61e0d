// A term's assignments, as a table, below the user's own requests.
import router
import ../../../src/calendar
import ../../../src/requests
import ../layout { Shell }
import ../requests/own_requests { OwnRequests }
import ../term_header { NotSetUp, TermHeader }
import ./assignment_table { AssignmentTable }

view AssignmentsScreen(term: Text? = none, edit mine: Bool = false) at "/assignments" in Shell {
  live found = await Server.calendar.plan(term)
  live asked = await Server.requests.mine()

  if @found is some(plan) {
    <TermHeader title="Assignments" plan={plan} on.pick={router.push("/assignments?term={value}")}/>
    <OwnRequests asked={@asked}/>
    <AssignmentTable plan={plan} only_mine={edit @mine}/>
  } else {
    <NotSetUp message="There's no term to plan yet."/>
  }
}
