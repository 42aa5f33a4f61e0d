// An assignment's fields, with what they'd do to the students' evenings.
import editing { Draft }
import ../../../share/plan { Details, Plan }
import ../layout { Field }
import ./verdict { Verdict }

// `id` is none for a new assignment.
pub view Editor(edit draft: Draft<Details>, plan: Plan, id: Text?, on.cancel) {
  live planner = plan.planner(id)
  live work = @draft.work.value()

  <div class="editor">
    <div class="card stack">
      <Fields draft={edit @draft} plan={plan}/>
      <div id="verdict" role="status">
        if @work is some(work) {
          <Verdict planner={@planner} work={work} on.accept={@draft.work.set(value)}/>
        }
      </div>
      <div class="row">
        <button class="primary">"Put on the calendar"</button>
        <button type="button" class="ghost" on.click={on.cancel()}>"Cancel"</button>
      </div>
    </div>
  </div>
}

view Fields(edit draft: Draft<Details>, plan: Plan) {
  <Field label="Title" value={edit @draft.title} required autofocus/>
  <div class="fields">
    <div>
      <label>
        "Subject"
        <select value={edit @draft.work.subject_id} required>
          <option value="">"Choose…"</option>
          for subject in plan.subjects { <option value={subject.id}>{subject.name}</option> }
        </select>
      </label>
    </div>
    <Field label="Minutes in all" type="number" value={edit @draft.work.minutes} required/>
  </div>
  <div class="fields">
    <Field label="Start date" type="date" value={edit @draft.work.start} required/>
    <Field label="Due date" type="date" value={edit @draft.work.due} required/>
  </div>
}
