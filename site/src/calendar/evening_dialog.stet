// What one group has to do on one night.
import widgets/dialog { Dialog }
import ../../../share/plan { Plan }
import ../../../share/words
import ../subject_tag { SubjectTag }
import ./heat_map { Evening }

pub view EveningDialog(plan: Plan, evening: Evening, on.close) {
  (nights, limit) = (plan.term.nights(), plan.term.nightly_limit)
  position = nights.find(evening.night) else return
  load = plan.loads().first_where(it => it.id == evening.group_id) else return
  total = load.minutes[position]

  <Dialog aria-label="One evening" class="evening" on.close={on.close()}>
    <div class="stack">
      <hgroup><h2>{words.day(evening.night)}</h2><p>{load.group.name}</p></hgroup>
      <ul class="list">
        for assignment in plan.assignments_for(load.group) {
          minutes = assignment.details.work.spread(nights)[position]
          if minutes == 0 { continue }
          <li>
            <div>
              <strong>{assignment.details.title}</strong>
              <small><SubjectTag subject={assignment.subject}/>" · {assignment.teacher}"</small>
            </div>
            <span class="number">"{minutes} min"</span>
          </li>
        }
      </ul>
      if total > limit {
        <p class="alert danger">"{total} min in all, which is {total - limit} over the limit."</p>
      } else {
        <p class="alert success">"{total} min in all, with room for {limit - total} more."</p>
      }
      <button on.click={on.close()}>"Close"</button>
    </div>
  </Dialog>
}
