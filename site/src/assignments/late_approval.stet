// Tells a teacher what would become of a request that isn't answered at once.
import time { Date }
import ../../../share/planner { Planner }
import ../../../share/words
import ../../../share/work { Work }

pub view LateApproval(planner: Planner, work: Work) {
  <p id="late-approval" class="muted">{sentences(planner, work).join(" ")}</p>
}

fn sentences(planner: Planner, work: Work) -> List<Text> {
  days = planner.approval_days(work)
  last_day = days.last() else return []

  var said = List<Text>()
  keeps_start = work.continues(planner.current)
  if not keeps_start and work.start < last_day {
    said.push(
      "If it's approved after {words.day(work.start)}, it will start on the day of the approval, "
        + "with the same due date and total."
    )
    if not work.set_nights.is_empty() {
      said.push("Settings for nights that have gone are dropped.")
    }
  } else if keeps_start and max(work.start, planner.today) < last_day {
    said.push("Nights that go before it's approved keep the minutes that are on the calendar.")
  }

  if work.last_night(planner.room.nights) != last_day {
    said.push("It can't be approved after {words.day(last_day)}, as its minutes wouldn't add up.")
  } else {
    said.push("It can't be approved after {words.day(last_day)}, which is its last school night.")
  }

  gaps = planner.term.days().filter(day => planner.today <= day < last_day and not days.has(day))
  if not gaps.is_empty() {
    said.push("Its minutes wouldn't add up for an approval on {periods(gaps)}.")
  }

  said
}

// As in "Mar 2 – Mar 4, Mar 9".
fn periods(days: [Date]) -> Text {
  var runs = List<(Date, Date)>()
  for day in days {
    if runs.last() is some((first, last)) and last.plus_days(1) == day {
      runs[runs.size - 1] = (first, day)
    } else {
      runs.push((day, day))
    }
  }

  runs.map(((first, last)) => words.period(first, last)).join(", ")
}
