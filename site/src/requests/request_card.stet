// A request, with what its approval would do to the students' evenings.
import ../../../src/calendar
import ../../../src/requests { ShownRequest }
import ../assignments/verdict { OverloadList }
import ../charts/preview { Preview }
import ./also_waiting { AlsoWaiting }
import ./request_summary { RequestSummary }

// `children` are its buttons. `lists_others` adds the requests that want the same nights.
pub view RequestCard(request: ShownRequest, lists_others: Bool = false, children: view()) {
  live found = Server.calendar.plan(request.term_id)
  live work = request.moved else request.details.work

  <article class="card editor">
    <div class="stack">
      <RequestSummary request={request}/>
      if not request.overloads.is_empty() {
        <div class="verdict too-much">
          <OverloadList overloads={request.overloads} plan={@found else none} id={request.id}/>
        </div>
      } else if request.problem is none {
        <p class="alert success">"There's room for this now, so it overloads nobody."</p>
      }
      if lists_others and request.problem is none and @found is some(some(plan)) {
        <AlsoWaiting plan={plan} id={request.id} work={@work}/>
      }
      children()
    </div>
    if request.problem is none and @found is some(some(plan)) {
      <div class="stack"><Preview plan={plan} id={request.id} work={@work}/></div>
    }
  </article>
}
