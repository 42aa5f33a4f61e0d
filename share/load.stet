// How much homework each group has on each night, and whether there's room for more.
import time { Date }
import ./grade { Group }
import ./slots { NightMinutes }
import ./work { Work }

// A group's minutes on the night at position `i`, from all the work in its subjects.
pub spec fn minutes_on(group: Group, works: [Work], nights: [Date], i: Int) -> Int {
  claim result >= 0

  works.sum(work => minutes_from(work, group, nights, i))
}

pub spec fn minutes_from(work: Work, group: Group, nights: [Date], i: Int) -> Int {
  if group.subject_ids.has(work.subject_id) { work.share_on(nights, i) } else { 0 }
}

// All of a term's work, before and after some change to it.
pub spec data Change { nights: List<Date>, limit: Int, before: List<Work>, after: List<Work> }

// Whether it takes the group's night at position `i` over the limit, or further over it.
pub spec fn Change.pushes_over(self, group: Group, i: Int) -> Bool {
  minutes = minutes_on(group, @after, @nights, i)
  minutes > @limit and minutes > minutes_on(group, @before, @nights, i)
}

pub spec fn Change.overloads(self, group: Group) -> Bool {
  opaque

  any i in 0..@nights.size { @pushes_over(group, i) }
}

// Returns a group's minutes for each of `nights`.
pub fn nightly(group: Group, works: [Work], nights: [Date]) -> List<Int> {
  claim result.size == nights.size
  claim every i in 0..nights.size { result[i] == minutes_on(group, works, nights, i) }

  nightly_for_each([group], works, nights)[0]
}

// Returns the same for each of `groups`. This spreads each work once, which is the slow part.
pub fn nightly_for_each(groups: [Group], works: [Work], nights: [Date]) -> List<List<Int>> {
  claim result.size == groups.size
  claim every g, totals in result {
    totals.size == nights.size
      and every i in 0..nights.size { totals[i] == minutes_on(groups[g], works, nights, i) }
  }

  if groups.is_empty() { return [] }
  spreads = works.map(work => work.spread(nights))
  groups.map(group => add_taken(group, works, spreads, nights))
}

fn add_taken(group: Group, works: [Work], spreads: [List<Int>], nights: [Date]) -> List<Int> {
  proved require spreads.size == works.size and every k, shares in spreads {
    shares.size == nights.size
      and every i in 0..nights.size { shares[i] == works[k].share_on(nights, i) }
  }

  claim result.size == nights.size
  claim every i in 0..nights.size { result[i] == minutes_on(group, works, nights, i) }

  var totals = List.filled(nights.size, 0)
  for at, work in works {
    if group.takes(work.subject_id) { totals = add_each(totals, spreads[at]) }
  }

  totals
}

fn add_each(first: [Int], second: [Int]) -> List<Int> {
  require first.size == second.size
  claim result.size == first.size
  claim every i in 0..first.size { result[i] == first[i] + second[i] }

  List.filled_by(first.size, i => first[i] + second[i])
}

// The calendar that `work` is compared with, if the assignment has `subject_id` now. One that keeps
// its subject can always stay where it is, but one that doesn't is judged as new work.
pub spec fn baseline(others: [Work], all: [Work], subject_id: Text?, work: Work) -> [Work] {
  if subject_id == work.subject_id { all } else { others }
}

// One group's nights, as someone who is placing an assignment finds them. `others` has the minutes
// of every other assignment, and `all` has this one's too.
pub data GroupRoom { group: Group, others: List<Int>, all: List<Int> }

// The room that every group has for one assignment, whose subject on the calendar is `subject_id`.
pub type Room {
  pub readonly nights: List<Date>,
  pub readonly limit: Int,
  pub readonly subject_id: Text?,
  pub readonly groups: List<GroupRoom>,
}
  claim every room in @groups {
    room.others.size == @nights.size
      and room.all.size == @nights.size
      and every i in 0..@nights.size { room.others[i] <= room.all[i] }
  }

// `current` has the assignment as it is on the calendar, or is empty for a new one.
pub fn Room.new(
  nights: [Date],
  limit: Int,
  groups: [Group],
  others: [Work],
  current: [Work],
) -> Room {
  claim result.is_for(nights, limit, groups, others, others + current)
  claim result.subject_id == current.first()?.subject_id

  (taken, own) =
    (nightly_for_each(groups, others, nights), nightly_for_each(groups, current, nights))
  Room {
    nights,
    limit,
    subject_id: current.first()?.subject_id,
    groups: List.filled_by(groups.size, g => GroupRoom {
      group: groups[g],
      others: taken[g],
      all: add_each(taken[g], own[g]),
    }),
  }
}

// Whether this is the room that `others` leave, on a calendar that has `all` now.
pub spec fn Room.is_for(
  self,
  nights: [Date],
  limit: Int,
  groups: [Group],
  others: [Work],
  all: [Work],
) -> Bool {
  @nights == nights
    and @limit == limit
    and @groups.size == groups.size
    and every g, room in @groups {
      identical(room.group, groups[g]) and every i in 0..nights.size {
        room.others[i] == minutes_on(room.group, others, nights, i)
          and room.all[i] == minutes_on(room.group, all, nights, i)
          and room.others[i] <= room.all[i]
      }
    }
}

pub data HeavyNight { key night: Date, minutes: Int }

// The nights on which an assignment would give one group too much, with their totals.
pub data Overload { key group: Text, students: Int, nights: List<HeavyNight> }

// Returns the groups that `work` would take over the limit, or further over it than its `baseline`.
pub fn Room.overloads(self, work: Work) -> List<Overload> {
  claim result.is_empty() == @has_room_for(work)

  claim @is_full_for(result, work, @groups.size)

  (added, keeps_subject) = (work.spread(@nights), @subject_id == work.subject_id)
  var found = List<Overload>()
  for at, room in @groups {
    invariant @is_full_for(found, work, at)

    if not room.group.takes(work.subject_id) { continue }
    heavy = @heavy_nights(room, added, keeps_subject)
    if not heavy.is_empty() {
      found.push(Overload { group: room.group.name, students: room.group.students, nights: heavy })
    }
  }

  found
}

// Whether `found` lists those of the first `count` groups that have no room for `work`.
spec fn Room.is_full_for(self, found: [Overload], work: Work, count: Int) -> Bool {
  require 0 <= count <= @groups.size

  full = range_list(0, count).filter(g => not @holds(@groups[g], work))
  found.size == full.size and every k, g in full {
    found[k].group == @groups[g].group.name
      and found[k].students == @groups[g].group.students
      and @is_over_on(
        @groups[g],
        found[k].nights,
        work.spread(@nights),
        @subject_id == work.subject_id,
      )
  }
}

// The most that a group may have on the night at position `i`, with no approval.
fn Room.ceiling(self, room: GroupRoom, i: Int, keeps_subject: Bool) -> Int {
  require 0 <= i < room.others.size and i < room.all.size

  max(@limit, if keeps_subject { room.all[i] } else { room.others[i] })
}

// Returns the most of `work` that each night could have with no approval, for every group that
// takes it.
pub fn Room.for_each_night(self, work: Work) -> List<NightMinutes> {
  claim result.size == @nights.size
  claim every i in 0..@nights.size { @is_room(work, i, result[i], @groups.size) }

  keeps_subject = @subject_id == work.subject_id
  var rooms = List.filled(@nights.size, NightMinutes(work.minutes))
  for at, room in @groups {
    invariant rooms.size == @nights.size
    invariant every i in 0..@nights.size { @is_room(work, i, rooms[i], at) }

    if not room.group.takes(work.subject_id) { continue }
    rooms = List.filled_by(@nights.size, i => {
      NightMinutes(min(Int(rooms[i]), @ceiling(room, i, keeps_subject) - room.others[i]))
    })
  }

  rooms
}

// Whether `minutes` is the most of `work` that the first `count` groups have room for on a night.
pub spec fn Room.is_room(self, work: Work, i: Int, minutes: Int, count: Int) -> Bool {
  require 0 <= i < @nights.size and 0 <= count <= @groups.size

  minutes <= work.minutes
    and (every g in 0..count { minutes <= @free_for(work, g, i) })
    and (minutes == work.minutes or any g in 0..count { minutes == @free_for(work, g, i) })
}

spec fn Room.free_for(self, work: Work, g: Int, i: Int) -> Int {
  require 0 <= i < @nights.size and 0 <= g < @groups.size

  room = @groups[g]
  if not room.group.takes(work.subject_id) { return work.minutes }
  @ceiling(room, i, @subject_id == work.subject_id) - room.others[i]
}

pub spec fn Room.has_room_for(self, work: Work) -> Bool {
  every room in @groups { @holds(room, work) }
}

spec fn Room.holds(self, room: GroupRoom, work: Work) -> Bool {
  require room.others.size == @nights.size and room.all.size == @nights.size

  not room.group.takes(work.subject_id) or every i in 0..@nights.size {
    room.others[i] + work.share_on(@nights, i) <= @ceiling(room, i, @subject_id == work.subject_id)
  }
}

spec fn Room.is_over_on(
  self,
  room: GroupRoom,
  heavy: [HeavyNight],
  added: [Int],
  keeps_subject: Bool,
) -> Bool {
  require room.others.size == @nights.size
    and room.all.size == @nights.size
    and added.size == @nights.size

  over = range_list(0, @nights.size)
    .filter(i => room.others[i] + added[i] > @ceiling(room, i, keeps_subject))
  heavy.size == over.size and every k, i in over {
    heavy[k].night == @nights[i] and heavy[k].minutes == room.others[i] + added[i]
  }
}

fn Room.heavy_nights(self, room: GroupRoom, added: [Int], keeps_subject: Bool) -> List<HeavyNight> {
  require room.others.size == @nights.size
    and room.all.size == @nights.size
    and added.size == @nights.size
  claim result.is_empty() == (every i in 0..@nights.size {
    room.others[i] + added[i] <= @ceiling(room, i, keeps_subject)
  })

  claim @is_over_on(room, result, added, keeps_subject)

  var heavy = List<HeavyNight>()
  for at, night in @nights {
    minutes = room.others[at] + added[at]
    if minutes > @ceiling(room, at, keeps_subject) { heavy.push(HeavyNight { night, minutes }) }
  }

  heavy
}

// Whether `warnings` has each group that the change overloads, once and in order, and no other.
pub spec fn Change.is_told_by(self, warnings: [Overload], groups: [Group]) -> Bool {
  overloaded = range_list(0, groups.size).filter(g => @overloads(groups[g]))
  warnings.size == overloaded.size
    and every k, g in overloaded { @is_told_for(groups[g], warnings[k]) }
}

// Whether `warning` names the group, and just the nights that are pushed over, with their totals.
spec fn Change.is_told_for(self, group: Group, warning: Overload) -> Bool {
  over = range_list(0, @nights.size).filter(i => @pushes_over(group, i))
  warning.group == group.name
    and warning.students == group.students
    and warning.nights.size == over.size
    and every k, i in over {
      warning.nights[k].night == @nights[i]
        and warning.nights[k].minutes == minutes_on(group, @after, @nights, i)
    }
}

// The warning for `work` is exactly what putting it beside `others` would do.
pub proof fn names_every_overload(
  room: Room,
  change: Change,
  groups: [Group],
  others: [Work],
  all: [Work],
  work: Work,
) {
  require room.is_for(change.nights, change.limit, groups, others, all)
  require change.before == baseline(others, all, room.subject_id, work)
  require change.after == others + [work]
  claim change.is_told_by(room.overloads(work), groups)
  claim room.overloads(work).is_empty() == (every group in groups { not change.overloads(group) })

  nights = change.nights
  added = work.spread(nights)
  prove every g, each in room.groups {
    every i in 0..nights.size {
      minutes_on(groups[g], change.after, nights, i)
        == each.others[i] + (if groups[g].takes(work.subject_id) { added[i] } else { 0 })
    }
  }

  filter_same(
    range_list(0, groups.size),
    g => not room.holds(room.groups[g], work),
    g => change.overloads(groups[g]),
  )
  prove every g, each in room.groups {
    every warning: Overload {
      if groups[g].takes(work.subject_id)
          and warning.group == groups[g].name
          and warning.students == groups[g].students
          and room.is_over_on(each, warning.nights, added, room.subject_id == work.subject_id) {
        change.is_told_for(groups[g], warning)
      }
    }
  }
}

// The same work leaves the same room, in whatever order it's listed.
pub proof fn order_is_ignored(
  a: Room,
  b: Room,
  limit: Int,
  groups: [Group],
  a_others: [Work],
  a_all: [Work],
  b_others: [Work],
  b_all: [Work],
) {
  require a.is_for(b.nights, limit, groups, a_others, a_all)
  require b.is_for(a.nights, limit, groups, b_others, b_all)
  require a.subject_id == b.subject_id
  require is_permutation(a_others, b_others) and is_permutation(a_all, b_all)
  claim identical(a, b)
}
