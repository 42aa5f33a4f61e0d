// A term's assignments, as a table, below the user's own requests.
import router
import ../../../share/paging { PageNumber }
import ../../../src/calendar
import ../../../src/requests
import ../layout { Shell }
import ../requests/own_requests { OwnRequests }
import ../term_header { NotSetUp, TermHeader }
import ./assignment_table { AssignmentTable }

view AssignmentsScreen(
  term: Text? = none,
  edit mine: Bool = false,
  edit requests_page: PageNumber = 1,
) at "/assignments" in Shell {
  live found = await Server.calendar.plan(term)
  live asked = await Server.requests.mine(@requests_page)
  live counts = await Server.requests.counts()

  if @found is some(plan) {
    <TermHeader title="Assignments" plan={plan} on.pick={router.push("/assignments?term={value}")}/>
    <OwnRequests asked={@asked} total={@counts.own} page={edit @requests_page}/>
    <AssignmentTable plan={plan} asked={@asked} only_mine={edit @mine}/>
  } else {
    <NotSetUp message="There's no term to plan yet."/>
  }
}
