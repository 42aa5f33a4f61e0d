// What the screens about one term share.
import icons { Icon }
import ../../share/plan { Plan }
import ../../share/words
import ../../src/account

// The heading, with a choice of terms if there are several. `on.pick` is given a term's id.
pub view TermHeader(title: Str, plan: Plan, on.pick: Text) {
  live term = plan.term

  <title>{title}</title>
  <header>
    <hgroup>
      <h1>{title}</h1>
      <p>
        "{words.period(@term.first_day, @term.last_day)}, {@term.last_day.year}"
        for i, pause in @term.breaks.sorted_by(it => it.first_day) key i {
          " · {pause.name}: {words.period(pause.first_day, pause.last_day)}"
        }
      </p>
    </hgroup>
    if plan.all_terms.size > 1 {
      <select aria-label="Term" value={plan.term_id} on.change={on.pick(value)}>
        for listed in plan.all_terms { <option value={listed.id}>{listed.term.name}</option> }
      </select>
    }
    if plan.today < @term.last_day {
      <a class="button primary" href="/assignments/new?term={plan.term_id}">
        <Icon name={icons.plus}/>"New assignment"
      </a>
    }
  </header>
}

// Takes the place of whatever can't be shown until the coordinator has done more.
pub view NotSetUp(message: Str) {
  live me = Server.account.me()

  <div class="empty">
    <Icon name={icons.calendar_plus}/>
    <h2>{message}</h2>
    if @me?.is_coordinator == true {
      <a class="button" href="/setup">"Set up the grade"</a>
    } else {
      <p>"Your grade coordinator sets that up."</p>
    }
  </div>
}
