// An assignment's fields, with what they'd do to the students' evenings.
import editing { Draft }
import ../../../share/assignment_form { Entries }
import ../../../share/plan { Plan }
import ../../../share/planner { Planner }
import ../../../share/work { Work }
import ../charts/preview { Preview }
import ../layout { Field }
import ../reasons/listed_reasons { ListedReasons }
import ../reasons/old_reason { OldReason }
import ../reasons/reason_field { ReasonField }
import ../requests/also_waiting { AlsoWaiting }
import ../requests/request_summary { Refusal }
import ./due_picker { DuePicker }
import ./late_approval { LateApproval }
import ./moved_start { Start, enter_start, shown_work }
import ./night_fields { NightFields, drop_stray_settings }
import ./verdict { Verdict }

// This goes in the form #assignment. `id` and `start` are none for a new assignment. `reason` and
// `refusal` are those of an earlier request, if any.
pub view Editor(
  edit draft: Draft<Entries>,
  plan: Plan,
  id: Text?,
  start: Start? = none,
  reason: Str = "",
  refusal: Text? = none,
  on.cancel,
) {
  live planner = plan.planner(id)
  live shown = shown_work(@draft, start)
  live work = @shown.value().map(entered => @planner.as_saved(entered))
  live usable = if @work is some(work) and @planner.problem(work) is none { @work } else { none }
  live needs_approval = @usable is some(work) and not @planner.room.overloads(work).is_empty()

  // Gives the form the dates of a suggestion, or of a day in the picker.
  fn enter_dates(chosen: Work) {
    // That was judged without the settings outside the dates that are in the form. A date that's
    // only been typed hasn't dropped those yet, and longer dates mustn't bring them back.
    drop_stray_settings(edit @draft.work, plan.today)
    if @shown.start.value() != chosen.start { enter_start(edit @draft, start, "{chosen.start}") }
    @draft.work.due.set(chosen.due)

    // Shorter dates leave out settings of their own.
    drop_stray_settings(edit @draft.work, plan.today)
  }

  <ListedReasons has_form={true}/>
  <div class="editor">
    <div class="card stack">
      <Fields draft={edit @draft} plan={plan} start={start}/>
      <div id="verdict" role="status">
        if @work is some(work) {
          <Verdict
            plan={plan}
            id={id}
            planner={@planner}
            work={work}
            on.accept={enter_dates(value)}
            on.fit={@draft.work.set_nights.set(value.set_nights)}
          />
        }
      </div>
      <AlsoWaiting plan={plan} id={id} work={@usable}/>
      if refusal is some(reply) { <Refusal refusal={reply}/> }
      <div hidden={not @needs_approval}>
        <ReasonField
          reason_key={edit @draft.reason_key}
          saved={reason}
          is_needed={@needs_approval}
        />
        <OldReason id={id else plan.term_id} key={id else plan.term_id}/>
        if @needs_approval and @work is some(work) {
          <LateApproval planner={@planner} work={work}/>
        }
      </div>
      <div class="row">
        <button class="primary">
          if @needs_approval { "Ask for approval" } else { "Put on the calendar" }
        </button>
        <button
          type="button"
          class="ghost"
          on.click={
            form.reset()
            on.cancel()
          }
        >
          "Cancel"
        </button>
      </div>
    </div>
    <div class="stack">
      <DueDates draft={@shown} planner={@planner} on.pick={enter_dates(value)}/>
      <NightFields
        draft={edit @draft.work}
        start={@shown.start.value()}
        planner={@planner}
        work={@usable}
      />
      if @usable is some(work) {
        <section class="card stack">
          <h2>"Their evenings, with this assignment"</h2>
          <Preview plan={plan} id={id} work={work}/>
        </section>
      }
    </div>
  </div>
}

view DueDates(draft: Draft<Work>, planner: Planner, on.pick: Work) {
  <section class="card stack">
    <header class="row">
      <h2>"Pick a due date"</h2>
      <span class="status success end">"Fits"</span>
      <span class="status danger">"Overloads a group"</span>
    </header>
    if work_so_far(draft) is some(work) {
      <DuePicker planner={planner} work={work} on.pick={on.pick(Work { ..work, due: value })}/>
    } else {
      <p class="empty">
        "Enter a subject, the minutes and a start date, to see which days have room."
      </p>
    }
  </section>
}

// Until there's a due date the start stands in for it, since that day can never be picked.
fn work_so_far(draft: Draft<Work>) -> Work? {
  (subject_id, start) = (draft.subject_id.text(), try draft.start.value())
  if subject_id.is_empty() { return none }
  (due, minutes) = (draft.due.value(), try draft.minutes.value())
  set_nights = draft.set_nights
    .filter_map(row => row.value())
    .filter(it => due is none or (due is some(day) and start <= it.night < day))
  Work { subject_id, start, due: due else start, minutes, set_nights }
}

view Fields(edit draft: Draft<Entries>, plan: Plan, start: Start?) {
  <Field label="Title" value={edit @draft.title} required autofocus/>
  <div class="fields">
    <div>
      <label>
        "Subject"
        <select value={edit @draft.work.subject_id} required>
          <option value="">"Choose…"</option>
          for subject in plan.subjects { <option value={subject.id}>{subject.name}</option> }
        </select>
      </label>
    </div>
    <Field label="Minutes in all" type="number" value={edit @draft.work.minutes} required/>
  </div>

  // A date passes through others as it's typed, so it drops no setting until its field is left.
  <div class="fields" on.focusout={drop_stray_settings(edit @draft.work, plan.today)}>
    <Field
      label="Start date"
      type="date"
      value={Text(shown_work(@draft, start).start.text())}
      on.input={enter_start(edit @draft, start, value)}
      form-part={edit @draft.work.start}
      required
    />
    <Field label="Due date" type="date" value={edit @draft.work.due} required/>
  </div>
}
