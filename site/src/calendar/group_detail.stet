// What piles up for one group: a chart of its nights, and then each assignment's share of them.
import widgets/tabs
import ../../../share/plan { Assignment, ListedGroup, Plan }
import ../../../share/words
import ../charts/pile_chart { Layer, PileChart }
import ../charts/timeline { Axis, Column, Lane, MoreHint }
import ../subject_tag { SubjectTags }
import ./heat_map { Evening }

pub view GroupDetail(plan: Plan, columns: List<Column>, edit group_id: Text, on.open: Evening) {
  chosen = plan.groups.first_where(it => it.id == @group_id) else plan.groups.first() else return

  <section id="group-detail" class="card stack">
    <h2>"What piles up"</h2>
    <tabs.Tabs
      id="groups"
      aria-label="Groups"
      items={plan.groups}
      selected={chosen}
      on.select={@group_id = value.id}
    >
      view label(listed) { {listed.group.name} }
    </tabs.Tabs>
    <tabs.Panel id="groups">
      <Piles plan={plan} columns={columns} chosen={chosen} on.open={on.open(value)}/>
    </tabs.Panel>
  </section>
}

view Piles(plan: Plan, columns: List<Column>, chosen: ListedGroup, on.open: Evening) {
  live nights = plan.term.nights()
  live assignments = plan.assignments_for(chosen.group)
    .filter(it => columns.any(column => it.details.work.covers(column.night)))
  live layers = @assignments.map(assignment => pile_chart.layer_of(assignment, @nights))

  <div class="timeline">
    <MoreHint shown={columns}/>
    <PileChart
      columns={columns}
      layers={@layers}
      limit={plan.term.nightly_limit}
      can_open={true}
      on.open={on.open(Evening { group_id: chosen.id, night: value })}
    >
      view caption() {
        <SubjectTags group={chosen.group} subjects={plan.subjects}/>
        <small class="limit-key">"{plan.term.nightly_limit} min limit"</small>
      }
    </PileChart>
    <Axis shown={columns}/>
    for i, assignment in @assignments {
      <AssignmentLane assignment={assignment} layer={@layers[i]} columns={columns}/>
    }
  </div>
  if @assignments.is_empty() {
    <p class="empty">"This group has nothing set for these weeks."</p>
  }
}

view AssignmentLane(assignment: Assignment, layer: Layer, columns: List<Column>) {
  live details = assignment.details

  <Lane class="shares color-{layer.color}" role="group" aria-label="Nights of {@details.title}">
    view label() {
      <span>{@details.title}</span>
      <small>"Due {words.month_and_day(@details.work.due)} · {assignment.teacher}"</small>
    }
    for column in columns {
      is_covered = @details.work.covers(column.night)
      <span class.starts-week={column.starts_week} class.covered={is_covered}>
        if is_covered { "{layer.minutes[column.position]}" }
      </span>
    }
  </Lane>
}
