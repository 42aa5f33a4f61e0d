// Warns that other work may be about to land on the same nights.
import ../../../share/plan { Plan }
import ../../../share/words
import ../../../share/work { Work }
import ../../../src/requests

// `work` is what the assignment `id` would become, unless that has a problem. The view stays while
// it has one, so that the requests aren't fetched again as a date is typed.
pub view AlsoWaiting(plan: Plan, id: Text?, work: Work?) {
  live found = Server.requests.waitlist(plan.term_id)
  live groups = plan.groups.map(it => it.group)

  (some(waitlist), some(wanted)) = (@found, work) else return
  lines = waitlist.lines_for(@groups, id, wanted)

  if lines.is_empty() { return }
  <section class="also-waiting">
    <h4>"Also waiting for these nights"</h4>
    <ul>
      for line in lines {
        <li>{words.whose_work(line.teacher, line.title, line.minutes)}</li>
      }
    </ul>
  </section>
}
