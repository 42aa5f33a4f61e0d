// The figures at the top of the calendar.
import time { Date }
import ../../../share/plan { GroupLoad, Plan }
import ../../../share/words

data Peak { minutes: Int, group: Text, night: Date }

// Of several that are equally heavy, this is the earliest.
fn heaviest(loads: [GroupLoad], nights: [Date]) -> Peak? {
  var peak: Peak? = none
  for i, night in nights {
    for load in loads {
      minutes = load.minutes[i]
      if minutes > (peak?.minutes else 0) { peak = Peak { minutes, group: load.group.name, night } }
    }
  }

  peak
}

fn nights_over(limit: Int, loads: [GroupLoad], nights: [Date]) -> List<Date> {
  var over = List<Date>()
  for i, night in nights {
    if loads.any(load => load.minutes[i] > limit) { over.push(night) }
  }

  over
}

pub view Summary(plan: Plan, loads: List<GroupLoad>) {
  live nights = plan.term.nights()
  live over = nights_over(plan.term.nightly_limit, loads, @nights)
  live peak = heaviest(loads, @nights)

  <dl class="stats">
    <div>
      <dt>"Nightly limit"</dt><dd>"{plan.term.nightly_limit} min"</dd><dd>"For every group"</dd>
    </div>
    <div>
      <dt>"Nights over the limit"</dt>
      <dd>"{@over.size} of {@nights.size}"</dd>
      if @over.first_where(night => night >= plan.today) is some(next) {
        <dd class="danger">"Next on {words.day(next)}"</dd>
      } else {
        <dd class="success">"None ahead"</dd>
      }
    </div>
    <div>
      <dt>"Heaviest night"</dt>
      <dd>"{@peak?.minutes else 0} min"</dd>
      if @peak is some(peak) { <dd>"{peak.group}, {words.month_and_day(peak.night)}"</dd> }
    </div>
    <div>
      <dt>"Assignments"</dt>
      <dd>"{plan.assignments.size}"</dd>
      <dd>"{plan.assignments.count(it => it.is_mine)} set by you"</dd>
    </div>
  </dl>
}
