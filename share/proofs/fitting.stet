// The lemmas that lead from a trimmed row of nights to the work that's saved.
part of fitting

spec fn is_settled(planner: Planner, work: Work) -> Bool {
  every day: Date {
    work.setting(day)
      == settling.saved_setting(planner.term, planner.today, planner.current, work, day)
  }
}

spec fn is_filled_in(
  planner: Planner,
  work: Work,
  row: [Slot],
  keeps_others: Bool,
  filled: Work,
) -> Bool {
  filled == Work { ..work, set_nights: filled.set_nights } and every day: Date {
    filled.setting(day)
      == if planner.term.includes(day) {
        setting_from(planner, work, row, keeps_others, day)
      } else {
        none
      }
  }
}

spec fn are_rooms(planner: Planner, work: Work, rooms: [NightMinutes]) -> Bool {
  rooms.size == planner.room.nights.size and every i in 0..rooms.size {
    planner.room.is_room(work, i, rooms[i], planner.room.groups.size)
  }
}

proof fn staying_overloads_nobody(planner: Planner) {
  claim if planner.current is some(was) { planner.room.has_room_for(was) }
}

proof fn takes_no_more(
  planner: Planner,
  other: Work,
  work: Work,
  row: [Slot],
  rooms: [NightMinutes],
) {
  require could_stand_in(planner, other, work) and are_rooms(planner, work, rooms)
  require row == planner.room.nights.map(night => work.slot(night))
  require work.night_count(planner.room.nights) > 0
  claim other.minutes <= slots.most_in_all(row, rooms)

  nights = planner.room.nights
  shares = other.spread(nights)
  prove other.night_count(nights) > 0
  prove every i in 0..nights.size { shares[i] <= rooms[i] }
  prove every i in 0..nights.size { shares[i] <= row[i].most(rooms[i]) }
  slots.sums_by_position(row, shares)
  sum_le(range_list(0, nights.size), i => shares[i], i => row[i].most(rooms[i]))
}

// A night that has gone has room for what it has, so trimming leaves it alone.
proof fn leaves_gone_nights(planner: Planner, work: Work, trimmed: [Slot], rooms: [NightMinutes]) {
  spec nights = planner.room.nights

  require is_allowed(planner.term, planner.today, planner.current, work)
    and is_settled(planner, work)
  require work.adds_up(nights) and are_rooms(planner, work, rooms)
  require slots.is_trimmed(nights.map(night => work.slot(night)), trimmed, rooms)

  claim every i, night in nights {
    if night < planner.today {
      trimmed[i] == work.slot(night)
        and trimmed[i] is not :unset
        and trimmed[i].minutes() == work.share_on(nights, i)
    }
  }

  shares = work.spread(nights)
  prove every i, night in nights { nights.find(night) == i }
  prove every i, night in nights {
    if night < planner.today and work.covers(night) { work.setting(night) == shares[i] }
  }

  prove every i, night in nights {
    if night < planner.today and work.covers(night) { shares[i] <= rooms[i] }
  }
}

// Unless it changes nothing, a save of what's filled in has just the trimmed nights.
proof fn is_saved_as_trimmed(
  planner: Planner,
  work: Work,
  filled: Work,
  trimmed: [Slot],
  rooms: [NightMinutes],
  keeps_others: Bool,
) {
  spec nights = planner.room.nights
  spec saved = planner.as_saved(filled)

  require is_allowed(planner.term, planner.today, planner.current, work)
    and is_settled(planner, work)
  require work.adds_up(nights) and are_rooms(planner, work, rooms)
  require slots.is_trimmed(nights.map(night => work.slot(night)), trimmed, rooms)
  require slots.add_up(work.minutes, trimmed)
  require every i in 0..nights.size { slots.share_at(work.minutes, trimmed, i) <= rooms[i] }
  require is_filled_in(planner, work, trimmed, keeps_others, filled)

  claim if saved.set_minutes() <= work.minutes { needs_no_approval(planner, saved) }
  claim keeps_others or planner.current == saved or saved.set_minutes() <= work.minutes
  claim every i, night in nights {
    night < planner.today or filled.setting(night) == trimmed[i].setting()
  }

  prove every i, night in nights { nights.find(night) == i }
  staying_overloads_nobody(planner)
  if planner.current == saved { return }

  leaves_gone_nights(planner, work, trimmed, rooms)
  prove every i, night in nights { saved.slot(night) == trimmed[i] }
  prove nights.map(night => saved.slot(night)) == trimmed
  prove every i in 0..nights.size {
    saved.share_on(nights, i) == slots.share_at(work.minutes, trimmed, i)
  }

  prove planner.room.has_room_for(saved)
  shares = saved.spread(nights)
  prove every i, night in nights {
    if night < planner.today { shares[i] == work.share_on(nights, i) }
  }

  if not keeps_others {
    prove every day: Date {
      if saved.setting(day) is not none { nights.has(day) and saved.covers(day) }
    }

    saved.counts_each_setting_once(nights)
  }
}
