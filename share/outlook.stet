// What's still to come in one term, by which a group's form warns the coordinator.
import time { Date }
import ./grade { Group }
import ./load { HeavyNight, minutes_on }
import ./term { Term }
import ./work { Work }

pub data Outlook { key term_id: Text, term: Term, today: Date, works: List<Work> }

// Returns the nights from today on that `group` would have over the limit, and heavier than as it
// `was`, which is none for a new group.
pub fn Outlook.heavy_nights(self, was: Group?, group: Group) -> List<HeavyNight> {
  spec heavy = range_list(0, @term.nights().size).filter(i => @is_heavy(was, group, i))
  claim result.size == heavy.size and every k, i in heavy {
    result[k].night == @term.nights()[i]
      and result[k].minutes == minutes_on(group, @works, @term.nights(), i)
  }

  nights = @term.nights()
  after = load.nightly(group, @works, nights)
  before = if was is some(saved) {
    load.nightly(saved, @works, nights)
  } else {
    List.filled(nights.size, 0)
  }

  var found = List<HeavyNight>()
  for i, night in nights {
    if night >= @today and after[i] > max(Int(@term.nightly_limit), before[i]) {
      found.push(HeavyNight { night, minutes: after[i] })
    }
  }

  found
}

spec fn Outlook.is_heavy(self, was: Group?, group: Group, i: Int) -> Bool {
  nights = @term.nights()
  minutes = minutes_on(group, @works, nights, i)
  0 <= i < nights.size
    and nights[i] >= @today
    and minutes > @term.nightly_limit
    and if was is some(saved) { minutes > minutes_on(saved, @works, nights, i) }
}
