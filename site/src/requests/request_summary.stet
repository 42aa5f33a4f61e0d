// What a teacher has asked for, as both they and the coordinator see it.
import ../../../share/words
import ../../../share/work { Work }
import ../../../src/calendar
import ../../../src/requests { ShownRequest }
import ../assignments/nights_dialog { NightList }

fn describe(work: Work) -> Text {
  "{work.minutes} min from {words.day(work.start)}, due {words.day(work.due)}"
}

pub view RequestSummary(request: ShownRequest) {
  <div class="request-summary">
    <div class="row"><h3>{request.details.title}</h3><Status request={request}/></div>
    <small class="muted">"{request.subject} · {request.teacher}"</small>
    if request.moved is some(moved) and moved.start != request.details.work.start {
      <p>"Asked for: {describe(request.details.work)}"</p>
      <p class="alert warning">
        "That start has passed, so it would now start on {words.day(moved.start)}."
      </p>
    } else {
      <p>{describe(request.details.work)}</p>
    }
    if request.problem is none {
      <SetNights term_id={request.term_id} work={request.moved else request.details.work}/>
    }
    if request.current is some(current) {
      <p class="muted">"On the calendar now: {describe(current)}"</p>
      <SetNights term_id={request.term_id} work={current}/>
    }
    <blockquote>"“{request.reason}”"</blockquote>
    if request.refusal is some(refusal) {
      <Refusal refusal={refusal.text}/>
    } else if request.problem is some(problem) {
      <p class="alert warning">{problem}</p>
    }
  </div>
}

// The dates and the total say all that there is to say of work that has no set nights.
view SetNights(term_id: Text, work: Work) {
  if not work.set_nights.is_empty() { <NightsInTerm term_id={term_id} work={work}/> }
}

view NightsInTerm(term_id: Text, work: Work) {
  live found = Server.calendar.plan(term_id)

  if @found is some(some(plan)) { <NightList work={work} nights={plan.term.nights()}/> }
}

pub view Refusal(refusal: Str) {
  <p class="alert danger">"The coordinator says: {refusal}"</p>
}

view Status(request: ShownRequest) {
  if request.refusal is not none {
    <span class="badge danger">"Declined"</span>
  } else if request.problem is not none {
    <span class="badge warning">"Can't be approved"</span>
  } else {
    <span class="badge primary">"Waiting"</span>
  }
}
