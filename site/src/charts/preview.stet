// The evenings of each group that takes a subject, with some proposed work on top.
import time
import ../../../share/plan { Plan }
import ../../../share/work { Work }
import ./pile_chart { Layer, PileChart }
import ./timeline { Axis, Column }

// The weeks that the work is in, and the one after, which a later due date would reach into.
fn columns_around(work: Work, plan: Plan) -> List<Column> {
  timeline.columns(plan.term.nights(), plan.today).filter(column => {
    column.night >= work.start.monday() and time.days_between(work.due.monday(), column.night) < 14
  })
}

// `work` takes the place of the assignment `id`, if that's on the calendar.
pub view Preview(plan: Plan, id: Text?, work: Work) {
  live nights = plan.term.nights()
  live columns = columns_around(work, plan)
  live proposed = Layer {
    id: "proposed",
    color: 0,
    minutes: work.spread(@nights),
    is_proposed: true,
  }

  <div class="timeline preview">
    <Axis shown={@columns}/>
    for listed in plan.groups if listed.group.takes(work.subject_id) {
      others = plan.assignments_for(listed.group).filter(it => it.id != id)
      layers = others.map(it => pile_chart.layer_of(it, @nights)) + [@proposed]
      <PileChart columns={@columns} layers={layers} limit={plan.term.nightly_limit}>
        view caption() {
          <strong>{listed.group.name}</strong>
          <small>{listed.group.students.with_noun("student", "students")}</small>
        }
      </PileChart>
    }
  </div>
  <div class="subjects">
    <span class="subject proposed-key">"This assignment"</span>
    <span class="subject others-key">"Other work"</span>
    <span class="limit-key">"{plan.term.nightly_limit} min limit"</span>
  </div>
}
