// Finds the waiting requests that want the same nights as some work. They're kept apart from the
// plan, so that nothing which charts or judges work can count them.
import time { Date }
import ./grade { Group }
import ./work { Work }

// A waiting request, with the minutes that approving it today would put on each of a term's nights.
pub data Pencilled {
  key id: Text,
  teacher: Text,
  title: Text,
  subject_id: Text,
  minutes: List<Int>,
}

// One term's requests, in the order that they're listed. This has its own nights, since the page
// may get it before or after a plan that has a change to the term.
pub data Waitlist { today: Date, nights: List<Date>, requests: List<Pencilled> }
  where requests.all(it => it.minutes.size == nights.size)

// A request, with its minutes on the shared nights.
pub data Line { key id: Text, teacher: Text, title: Text, minutes: Int }

// Returns the requests that share a night with `work`, apart from the one for the assignment `id`.
pub fn Waitlist.lines_for(self, groups: [Group], id: Text?, work: Work) -> List<Line> {
  spec listed = @requests.filter(it => it.id != id and @shares_a_night(groups, work, it))
  claim result.size == listed.size
    and every k, line in result { @is_line_for(groups, work, listed[k], line) }

  // A line never warns of nothing.
  claim every line in result { line.minutes > 0 }

  if @requests.is_empty() { return [] }

  own = work.spread(@nights)
  var lines = List<Line>()
  for at, request in @requests {
    invariant {
      done = @requests[..at].filter(it => it.id != id and @shares_a_night(groups, work, it))
      lines.size == done.size and every k, line in lines {
        line.minutes > 0 and @is_line_for(groups, work, done[k], line)
      }
    }

    if request.id == id { continue }
    minutes = @shared_minutes(groups, work, own, request)
    if minutes > 0 {
      lines.push(Line { id: request.id, teacher: request.teacher, title: request.title, minutes })
    }
  }

  lines
}

// `own` is the spread of `work`.
fn Waitlist.shared_minutes(
  self,
  groups: [Group],
  work: Work,
  own: [Int],
  request: Pencilled,
) -> Int {
  proved require own == work.spread(@nights) and request.minutes.size == @nights.size
  claim result == range_list(0, @nights.size).sum(i => @shared_on(groups, work, request, i))
  claim (result > 0) == @shares_a_night(groups, work, request)

  if not groups.any(it => it.takes(work.subject_id) and it.takes(request.subject_id)) { return 0 }
  var sum = 0
  for i, night in @nights {
    if night >= @today and own[i] > 0 and request.minutes[i] > 0 { sum += request.minutes[i] }
  }

  sum
}

// The request's minutes on the night at position `i` if that's shared, as NOTES.md gives it, or
// else 0.
spec fn Waitlist.shared_on(self, groups: [Group], work: Work, request: Pencilled, i: Int) -> Int {
  (some(night), some(minutes)) = (@nights.get(i), request.minutes.get(i)) else return 0
  takes_both = any group in groups {
    group.subject_ids.has(work.subject_id) and group.subject_ids.has(request.subject_id)
  }

  is_shared = night >= @today and minutes > 0 and work.share_on(@nights, i) > 0 and takes_both
  if is_shared { minutes } else { 0 }
}

spec fn Waitlist.shares_a_night(self, groups: [Group], work: Work, request: Pencilled) -> Bool {
  opaque

  any i in 0..@nights.size { @shared_on(groups, work, request, i) > 0 }
}

spec fn Waitlist.is_line_for(
  self,
  groups: [Group],
  work: Work,
  request: Pencilled,
  line: Line,
) -> Bool {
  opaque

  (line.id == request.id and line.teacher == request.teacher and line.title == request.title)
    and line.minutes == range_list(0, @nights.size).sum(i => @shared_on(groups, work, request, i))
}
