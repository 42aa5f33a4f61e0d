import calls
import fields
import icons { Icon }
import time { Date }
import extra/data_table { DataTable }
import ../../../share/plan { Assignment, GroupLoad, Plan, ShownReply }
import ../../../share/words
import ../../../share/work { Work }
import ../../../src/assignments
import ../../../src/requests { ShownRequest }
import ../remove_button { RemoveButton }
import ../subject_tag { SubjectTag }
import ./nights_dialog { NightsDialog }

// What the table sorts and searches by.
data Row {
  id: Text,
  title: Text,
  subject: Text,
  teacher: Text,
  start: Date,
  due: Date,
  minutes: Int,
  pace: Text,
  nights_over: Int,
}

Row is fields.Fields

fn rows_of(plan: Plan, only_mine: Bool) -> List<Row> {
  (nights, loads) = (plan.term.nights(), plan.loads())
  plan.assignments.filter(it => it.is_mine or not only_mine).map(it => Row {
    id: it.id,
    title: it.details.title,
    subject: it.subject.name,
    teacher: it.teacher,
    start: it.details.work.start,
    due: it.details.work.due,
    minutes: it.details.work.minutes,
    pace: words.pace(it.details.work, nights),
    nights_over: count_nights_over(plan.term.nightly_limit, it.details.work, nights, loads),
  })
}

// Counts the nights on which `work` is part of a load that's over the limit.
fn count_nights_over(limit: Int, work: Work, nights: [Date], loads: [GroupLoad]) -> Int {
  takers = loads.filter(load => load.group.takes(work.subject_id))
  var count = 0
  for i, share in work.spread(nights) {
    if share > 0 and takers.any(load => load.minutes[i] > limit) { count += 1 }
  }

  count
}

// `asked` has the requests that are on the screen, since removing an assignment removes its
// request.
pub view AssignmentTable(plan: Plan, asked: List<ShownRequest>, edit only_mine: Bool) {
  live columns = [
    data_table.column("title", "Assignment", cell_class: "wrap"),
    data_table.column("subject", "Subject", filter: true),
    data_table.column("teacher", "Teacher", filter: true),
    data_table.column("start", "Starts"),
    data_table.column("due", "Due"),
    data_table.column("minutes", "Minutes"),
    data_table.column("pace", "Spread", sortable: false),
    data_table.column("nights_over", "Nights over limit"),
    data_table.actions_column("Actions", width: 104),
  ]
  live rows = rows_of(plan, @only_mine)
  live table = data_table.table(@rows, row => row.id, @columns, default_sort: "due")
  var opened_id: Text? = none

  <DataTable table={@table} label="Assignments" empty="No assignments yet.">
    view filters() {
      <label><input type="checkbox" checked={edit @only_mine}/>"Only mine"</label>
    }
    view cell(row, field) {
      assignment = plan.assignment(row.id) else return
      match field {
        "title" => <TitleCell assignment={assignment}/>
        "subject" => <SubjectTag subject={assignment.subject}/>
        "start" => "{words.day(row.start)}"
        "due" => "{words.day(row.due)}"
        "pace" => <button class="link" data-tip="Night by night" on.click={@opened_id = row.id}>
          {row.pace}
        </button>
        "nights_over" => if row.nights_over > 0 {
          <span class="badge danger">"{row.nights_over}"</span>
        } else {
          "0"
        }
        "actions" => <RowButtons
          assignment={assignment}
          reply={asked.first_where(it => it.id == row.id)?.refusal}
        />
        else => "{@table.cell_text(row, field)}"
      }
    }
  </DataTable>
  if @opened_id is some(id) and plan.assignment(id) is some(opened) {
    <NightsDialog assignment={opened} nights={plan.term.nights()} on.close={@opened_id = none}/>
  }
}

view TitleCell(assignment: Assignment) {
  <strong>{assignment.details.title}</strong>
  if assignment.approver is some(approver) {
    <div><small class="muted">"Approved by {approver}"</small></div>
  }
}

view RowButtons(assignment: Assignment, reply: ShownReply?) {
  live title = assignment.details.title
  live decision = calls.deciding_on(assignment.details)

  if assignment.is_mine {
    <a
      class="button ghost icon"
      href="/assignments/{assignment.id}/edit"
      aria-label="Edit {@title}"
      data-tip="Edit"
    >
      <Icon name={icons.pencil}/>
    </a>
  }
  if assignment.may_remove {
    <RemoveButton
      name={@title}
      on.remove={await Server.assignments.remove(assignment.id, @decision.seen, seen_reply: reply)}
    />
  }
}
