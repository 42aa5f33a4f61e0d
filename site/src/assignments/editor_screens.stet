// The screens on which a teacher places an assignment.
import drafts
import editing { Draft }
import router
import time { Date }
import ../../../share/assignment_form { Entries }
import ../../../share/plan { Plan }
import ../../../src/assignments
import ../../../src/calendar
import ../layout { Shell }
import ../term_header { NotSetUp }
import ./editor { Editor }
import ./moved_start { settle_start, start_of }
import ./night_fields { drop_stray_settings }

view NewAssignmentScreen(term: Text? = none) at "/assignments/new" in Shell {
  live found = await Server.calendar.plan(term)

  <title>"New assignment"</title>
  if @found is some(plan) and not plan.subjects.is_empty() {
    <Heading title="New assignment" plan={plan}/>
    <NewAssignmentForm plan={plan}/>
  } else {
    <NotSetUp message="An assignment needs a term and a subject."/>
  }
}

view NewAssignmentForm(plan: Plan) {
  var draft = Draft<Entries>.blank().preset((edit new) => {
    new.work.start.set(first_start(plan))
    if plan.assignments.last_where(it => it.is_mine) is some(latest) {
      new.work.subject_id.set(latest.subject.id)
    }
  })

  <form
    id="assignment"
    edits={edit @draft}
    key={plan.term_id}
    on.submit={
      drop_stray_settings(edit @draft.work, plan.today)
      _ = await Server.assignments.add(plan.term_id, form)
      go_to_list(plan)
    }
  >
    <drafts.Autosave name="assignment {plan.term_id}"/>
    <Editor draft={edit @draft} plan={plan} id={none} on.cancel={go_to_list(plan)}/>
  </form>
}

view EditAssignmentScreen(id: Text) at "/assignments/{id}/edit" in Shell {
  live opened = await Server.assignments.open(id)
  live start = start_of(@opened)
  var draft = Draft.of(Entries.of(@opened.details))

  <title>"Edit assignment"</title>
  <Heading title="Edit assignment" plan={@opened.plan}/>
  if @opened.is_request()
      and @opened.plan.assignment(id)?.subject.id == @opened.details.work.subject_id {
    <p class="muted">
      "If you change only the title, the work on the calendar is renamed at once."
    </p>
  }
  <form
    id="assignment"
    edits={edit @draft}
    key={id}
    on.submit={
      settle_start(edit @draft, @start.value)
      drop_stray_settings(edit @draft.work, @opened.plan.today)
      await Server.assignments.update(id, form, seen_reply: @opened.refusal)
      go_to_list(@opened.plan)
    }
  >
    <drafts.Autosave name="assignment"/>
    <Editor
      draft={edit @draft}
      plan={@opened.plan}
      id={id}
      start={@start.value}
      reason={@opened.reason}
      refusal={@opened.refusal?.text}
      on.cancel={go_to_list(@opened.plan)}
    />
  </form>
}

view Heading(title: Str, plan: Plan) {
  <hgroup>
    <h1>{title}</h1>
    <p>"{plan.term.name} · up to {plan.term.nightly_limit} min a night"</p>
  </hgroup>
}

fn first_start(plan: Plan) -> Date {
  if plan.today < plan.term.first_day { plan.term.first_day } else { plan.today }
}

fn go_to_list(plan: Plan) { router.push("/assignments?term={plan.term_id}&mine=true") }
