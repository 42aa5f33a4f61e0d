// Where a coordinator answers requests to go over the limit.
import calls
import icons { Icon }
import widgets/toasts
import ../../../share/paging { PageNumber }
import ../../../src/requests { ShownRequest }
import ../layout { Field, Shell }
import ./pager { Pager }
import ./request_card { RequestCard }

view ApprovalsScreen(edit page: PageNumber = 1) at "/approvals" in Shell {
  live waiting = await Server.requests.waiting(@page)
  live counts = await Server.requests.counts()

  <title>"Approvals"</title>
  <hgroup>
    <h1>"Approvals"</h1>
    <p>
      "Work that would take a group over the limit stays off the calendar until you approve it."
    </p>
  </hgroup>
  if @waiting.is_empty() {
    <div class="empty"><Icon name={icons.inbox}/><h2>"Nothing is waiting for you."</h2></div>
  }
  <Pager total={@counts.to_answer} page={edit @page}/>
  for request in @waiting {
    <RequestCard request={request} lists_others={true}><Answer request={request}/></RequestCard>
  }
}

view Answer(request: ShownRequest) {
  live title = request.details.title
  live decision = calls.deciding_on(request)
  var is_declining = false

  if @is_declining {
    <form on.submit={await Server.requests.decline(@decision.seen, form)}>
      <Field label="Tell {request.teacher} why" name="refusal" required autofocus/>
      <div class="row">
        <button class="danger">"Decline it"</button>
        <button type="button" class="ghost" on.click={@is_declining = false}>"Cancel"</button>
      </div>
    </form>
  } else {
    <div class="row">
      <button
        class="primary"
        aria-label="Approve {@title}"
        disabled={request.problem is not none}
        on.click={
          await Server.requests.approve(@decision.seen)
          toasts.show("{request.details.title} is on the calendar.", kind: :success)
        }
      >
        "Approve"
      </button>
      <button aria-label="Decline {@title}" on.click={@is_declining = true}>"Decline…"</button>
    </div>
  }
}
