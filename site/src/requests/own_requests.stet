// A teacher's requests that are waiting or have been declined.
import calls
import widgets/dialog
import ../../../share/paging { PageNumber }
import ../../../src/requests { ShownRequest }
import ./pager { Pager }
import ./request_card { RequestCard }
import ./request_summary { RequestSummary }

pub view OwnRequests(asked: List<ShownRequest>, total: Size, edit page: PageNumber) {
  if asked.is_empty() { return }
  <div class="stack">
    <h2>"Your requests to go over the limit"</h2>
    <Pager total={total} page={edit @page}/>
    <div class="own-requests">
      for request in asked { <OwnRequest request={request}/> }
    </div>
  </div>
}

// The teacher saw the overloads as they asked, but not as they are once more nights have gone.
view OwnRequest(request: ShownRequest) {
  if request.moved is none {
    <article class="card stack">
      <RequestSummary request={request}/>
      <Buttons request={request}/>
    </article>
  } else {
    <RequestCard request={request}><Buttons request={request}/></RequestCard>
  }
}

view Buttons(request: ShownRequest) {
  live title = request.details.title
  live decision = calls.deciding_on(request.details)

  <div class="row">
    <a class="button" href="/assignments/{request.id}/edit" aria-label="Change {@title}">
      "Change"
    </a>
    <button
      class="ghost"
      aria-label="Withdraw {@title}"
      on.click={
        if await dialog.confirm("Withdraw your request for {@title}?", accept: "Withdraw it") {
          await Server.requests.withdraw(request.id, @decision.seen, seen_reply: request.refusal)
        }
      }
    >
      "Withdraw"
    </button>
  </div>
}
