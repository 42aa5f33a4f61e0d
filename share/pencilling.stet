// Finds the waiting requests that want the same nights as some work. They're kept apart from the
// plan, so that nothing which charts or judges work can count them.
import time { Date }
import ./grade { Group }
import ./work { Work }

// A waiting request, with the minutes that approving it today would put on each of a term's nights.
pub data Pencilled {
  key id: Text,
  teacher: Text,
  title: Text,
  subject_id: Text,
  minutes: List<Int>,
}

// One term's requests, in the order that they're listed. This has its own nights, since the page
// may get it before or after a plan that has a change to the term.
pub data Waitlist { today: Date, nights: List<Date>, requests: List<Pencilled> }
  where requests.all(it => it.minutes.size == nights.size)

// A request, with its minutes on the shared nights.
pub data Line { key id: Text, teacher: Text, title: Text, minutes: Int }

// Returns the requests that share a night with `work`, apart from the one for the assignment `id`.
pub fn Waitlist.lines_for(self, groups: [Group], id: Text?, work: Work) -> List<Line> {
  if @requests.is_empty() { return [] }

  (own, takers) = (work.spread(@nights), groups.filter(group => group.takes(work.subject_id)))
  var lines = List<Line>()
  for request in @requests {
    if request.id == id or not takers.any(group => group.takes(request.subject_id)) { continue }
    minutes = @minutes_beside(request, own)
    if minutes > 0 {
      lines.push(Line { id: request.id, teacher: request.teacher, title: request.title, minutes })
    }
  }

  lines
}

// Adds up the request's minutes on the nights from today on where `own` has some.
fn Waitlist.minutes_beside(self, request: Pencilled, own: [Int]) -> Int {
  var sum = 0
  for i, night in @nights {
    if night >= @today and own[i] > 0 { sum += request.minutes[i] }
  }

  sum
}
