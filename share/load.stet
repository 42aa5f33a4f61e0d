// How much homework each group has on each night, and whether there's room for more.
import time { Date }
import ./grade { Group }
import ./work { Work }

// A group's minutes on the night at position `i`, from all the work in its subjects.
pub spec fn minutes_on(group: Group, works: [Work], nights: [Date], i: Int) -> Int {
  works.sum(work => if group.takes(work.subject_id) {
    work.spread(nights).get(i) else 0
  } else {
    0
  })
}

// Returns a group's minutes for each of `nights`.
pub fn nightly(group: Group, works: [Work], nights: [Date]) -> List<Int> {
  claim result.size == nights.size
  claim every i in 0..nights.size { result[i] == minutes_on(group, works, nights, i) }

  var totals = List.filled(nights.size, 0)
  for work in works {
    invariant totals.size == nights.size

    if group.takes(work.subject_id) { totals = add_each(totals, work.spread(nights)) }
  }

  totals
}

fn add_each(first: [Int], second: [Int]) -> List<Int> {
  require first.size == second.size
  claim result.size == first.size
  claim every i in 0..first.size { result[i] == first[i] + second[i] }

  List.filled_by(first.size, i => first[i] + second[i])
}

// One group's nights, as someone who is placing an assignment finds them. `others` has the minutes
// of every other assignment. A night's ceiling is the limit, or what it has now if that's more, so
// an assignment can always stay where it is.
pub data GroupRoom { group: Group, others: List<Int>, ceilings: List<Int> }

// The room that every group has for one assignment.
pub type Room { pub readonly nights: List<Date>, pub readonly groups: List<GroupRoom> }
  claim every room in @groups {
    room.others.size == @nights.size and room.ceilings.size == @nights.size
  }

// `current` has the assignment as it is on the calendar, or is empty for a new one.
pub fn Room.new(
  nights: [Date],
  limit: Int,
  groups: [Group],
  others: [Work],
  current: [Work],
) -> Room {
  Room { nights, groups: groups.map(group => GroupRoom(group, nights, limit, others, current)) }
}

fn GroupRoom.new(
  group: Group,
  nights: [Date],
  limit: Int,
  others: [Work],
  current: [Work],
) -> GroupRoom {
  claim identical(result.group, group)
  claim result.others.size == nights.size and result.ceilings.size == nights.size
  claim every i in 0..nights.size {
    result.others[i] == minutes_on(group, others, nights, i)
      and result.ceilings[i] == max(limit, result.others[i] + minutes_on(group, current, nights, i))
  }

  taken = nightly(group, others, nights)
  ceilings = add_each(taken, nightly(group, current, nights)).map(now => max(limit, now))
  GroupRoom { group, others: taken, ceilings }
}

pub data HeavyNight { key night: Date, minutes: Int }

// The nights on which an assignment would give one group too much, with their totals.
pub data Overload { key group: Text, students: Int, nights: List<HeavyNight> }

// Returns the groups that `work` would take over the limit, or further over it.
pub fn Room.overloads(self, work: Work) -> List<Overload> {
  claim result.is_empty() == (every room in @groups { room.holds(work, @nights) })

  added = work.spread(@nights)
  var found = List<Overload>()
  for room in @groups {
    if not room.group.takes(work.subject_id) { continue }
    heavy = room.heavy_nights(@nights, added)
    if not heavy.is_empty() {
      found.push(Overload { group: room.group.name, students: room.group.students, nights: heavy })
    }
  }

  found
}

spec fn GroupRoom.holds(self, work: Work, nights: [Date]) -> Bool {
  require @others.size == nights.size and @ceilings.size == nights.size

  not @group.takes(work.subject_id)
    or (every i in 0..nights.size { @others[i] + work.spread(nights)[i] <= @ceilings[i] })
}

fn GroupRoom.heavy_nights(self, nights: [Date], added: [Int]) -> List<HeavyNight> {
  require @others.size == nights.size
    and @ceilings.size == nights.size
    and added.size == nights.size
  claim result.is_empty() == (every i in 0..nights.size { @others[i] + added[i] <= @ceilings[i] })

  var heavy = List<HeavyNight>()
  for at, night in nights {
    minutes = @others[at] + added[at]
    if minutes > @ceilings[at] { heavy.push(HeavyNight { night, minutes }) }
  }

  heavy
}

// There's no warning exactly when, for each group that takes the subject, each night ends up within
// the limit or no heavier than it is now.
pub proof fn warns_of_every_overload(
  nights: [Date],
  limit: Int,
  groups: [Group],
  others: [Work],
  current: [Work],
  work: Work,
) {
  claim Room(nights, limit, groups, others, current).overloads(work).is_empty()
    == (every group in groups {
      if group.subject_ids.has(work.subject_id) {
        every i in 0..nights.size {
          minutes_on(group, others, nights, i) + work.spread(nights)[i] <= limit
            or work.spread(nights)[i] <= minutes_on(group, current, nights, i)
        }
      }
    })
}
