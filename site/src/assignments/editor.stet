// An assignment's fields, with what they'd do to the students' evenings.
import editing { Draft }
import form_state
import time { Date }
import ../../../share/plan { Details, Plan }
import ../../../share/planner { Planner }
import ../../../share/work { Work }
import ../charts/preview { Preview }
import ../layout { Field }
import ../requests/request_summary { Refusal }
import ./due_picker { DuePicker }
import ./late_approval { LateApproval }
import ./verdict { Verdict }

// This goes in the form #assignment. `id` is none for a new assignment. `reason` and `refusal` are
// those of an earlier request, if any.
pub view Editor(
  edit draft: Draft<Details>,
  plan: Plan,
  id: Text?,
  reason: Str = "",
  refusal: Text? = none,
  on.cancel,
) {
  var typed_reason: Text? = none
  live latest_reason = @typed_reason else Text(reason)
  live planner = plan.planner(id)
  live work = @draft.work.value().map(entered => @planner.as_saved(entered))
  live needs_approval = @work is some(work)
    and @planner.problem(work) is none
    and not @planner.room.overloads(work).is_empty()

  <div class="editor">
    <div class="card stack">
      <Fields draft={edit @draft} plan={plan}/>
      <div id="verdict" role="status">
        if @work is some(work) {
          <Verdict
            planner={@planner}
            work={work}
            on.accept={await enter_dates(value.start, value.due)}
          />
        }
      </div>
      if refusal is some(reply) { <Refusal refusal={reply}/> }
      // This is hidden and not removed, so that a reload can put its text back.
      <div hidden={not @needs_approval}>
        <label>
          "Or tell the coordinator why it can't move"
          <textarea
            value={@latest_reason}
            on.input={@typed_reason = value}
            required={@needs_approval}
          ></textarea>
        </label>
        if @needs_approval and @work is some(work) {
          <LateApproval planner={@planner} work={work}/>
        }
        // Without this field no reason is sent, so the server refuses an overload that the teacher
        // hasn't seen.
        if @needs_approval {
          <input type="hidden" name="reason" value={@latest_reason}/>
        }
      </div>
      <div class="row">
        <button class="primary">
          if @needs_approval { "Ask for approval" } else { "Put on the calendar" }
        </button>
        <button type="button" class="ghost" on.click={on.cancel()}>"Cancel"</button>
      </div>
    </div>
    <div class="stack">
      <DueDates draft={edit @draft.work} planner={@planner}/>
      if @work is some(work) and @planner.problem(work) is none {
        <section class="card stack">
          <h2>"Their evenings, with this assignment"</h2>
          <Preview plan={plan} id={id} work={work}/>
        </section>
      }
    </div>
  </div>
}

// After a reload or Back, the page only puts a form's entries back if all of them came through its
// fields. So a click mustn't set the draft itself.
fn enter_dates(start: Date, due: Date) {
  await form_state.enter("assignment", "start", "{start}")
  await form_state.enter("assignment", "due", "{due}")
}

view DueDates(edit draft: Draft<Work>, planner: Planner) {
  <section class="card stack">
    <header class="row">
      <h2>"Pick a due date"</h2>
      <span class="status success end">"Fits"</span>
      <span class="status danger">"Overloads a group"</span>
    </header>
    if work_so_far(@draft) is some(work) {
      <DuePicker planner={planner} work={work} on.pick={await enter_dates(work.start, value)}/>
    } else {
      <p class="empty">
        "Enter a subject, the minutes and a start date, to see which days have room."
      </p>
    }
  </section>
}

// Until there's a due date the start stands in for it, since that day can never be picked.
fn work_so_far(draft: Draft<Work>) -> Work? {
  (subject_id, start) = (draft.subject_id.text(), try draft.start.value())
  if subject_id.is_empty() { return none }
  Work { subject_id, start, due: draft.due.value() else start, minutes: try draft.minutes.value() }
}

view Fields(edit draft: Draft<Details>, plan: Plan) {
  <Field label="Title" value={edit @draft.title} required autofocus/>
  <div class="fields">
    <div>
      <label>
        "Subject"
        <select value={edit @draft.work.subject_id} required>
          <option value="">"Choose…"</option>
          for subject in plan.subjects { <option value={subject.id}>{subject.name}</option> }
        </select>
      </label>
    </div>
    <Field label="Minutes in all" type="number" value={edit @draft.work.minutes} required/>
  </div>
  <div class="fields">
    <Field label="Start date" name="start" type="date" value={edit @draft.work.start} required/>
    <Field label="Due date" name="due" type="date" value={edit @draft.work.due} required/>
  </div>
}
