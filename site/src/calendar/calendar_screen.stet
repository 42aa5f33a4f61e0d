// The first screen, which charts a term's evenings.
import router
import ../../../share/plan { Plan }
import ../../../src/calendar
import ../charts/timeline
import ../layout { Shell }
import ../term_header { NotSetUp, TermHeader }
import ./evening_dialog { EveningDialog }
import ./group_detail { GroupDetail }
import ./heat_map { Evening, HeatMap }
import ./summary { Summary }

view CalendarScreen(term: Text? = none, edit group: Text = "") at "/" in Shell {
  live found = await Server.calendar.plan(term)

  if @found is some(plan) {
    <TermHeader title={plan.term.name} plan={plan} on.pick={router.push("/?term={value}")}/>
    if plan.groups.is_empty() {
      <NotSetUp message="There are no groups to chart yet."/>
    } else {
      <Charts plan={plan} group_id={edit @group}/>
    }
  } else {
    <NotSetUp message="There's no term to plan yet."/>
  }
}

view Charts(plan: Plan, edit group_id: Text) {
  live loads = plan.loads()
  var opened: Evening? = none
  var shows_past = false

  // The charts begin at this week, so nobody has to scroll to it. A term that's over is shown
  // whole.
  live whole_term = timeline.columns(plan.term.nights(), plan.today)
  live ahead = @whole_term.filter(column => column.night >= plan.today.monday())
  live columns = if @shows_past or @ahead.is_empty() { @whole_term } else { @ahead }

  <Summary plan={plan} loads={@loads}/>
  if 0 < @ahead.size < @whole_term.size {
    <label>
      <input type="checkbox" role="switch" checked={edit @shows_past}/>"Show past weeks"
    </label>
  }
  <HeatMap
    loads={@loads}
    columns={@columns}
    limit={plan.term.nightly_limit}
    on.open={@opened = value}
  />
  <GroupDetail plan={plan} columns={@columns} group_id={edit @group_id} on.open={@opened = value}/>
  if @opened is some(evening) {
    <EveningDialog plan={plan} evening={evening} on.close={@opened = none}/>
  }
}
