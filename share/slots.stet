// How a total is shared among a row of nights, some of which may be set. This knows no dates.

pub type NightMinutes = Int where 0 <= it <= 6000, "Enter from 0 to 6,000 minutes."

// What one of a term's nights is to an assignment.
pub type Slot = outside | unset | set(NightMinutes)

pub fn Slot.minutes(self) -> NightMinutes {
  if self is :set(minutes) { minutes } else { 0 }
}

pub fn Slot.setting(self) -> NightMinutes? {
  if self is :set(minutes) { minutes } else { none }
}

// Whether the settings leave the unset nights 0 or more minutes, and leave none without a night.
pub spec fn add_up(total: Int, slots: [Slot]) -> Bool {
  set = slots.sum(it => it.minutes())
  set <= total and (set == total or any slot in slots { slot is :unset })
}

fn Slot.takes_rest(self, all_do: Bool) -> Bool { self is :unset or (all_do and self is :set(_)) }

// The minutes at position `i`: what's set there, and an even share of the rest, whose leftovers go
// to the first nights. The rest is for the unset nights, or for all of them if none is unset.
// Settings that exceed the total are never saved, and count for nothing.
pub spec fn share_at(total: Size, slots: [Slot], i: Int) -> Int {
  opaque

  claim result >= 0

  if not (0 <= i < slots.size) { return 0 }
  set = slots.sum(it => it.minutes())
  (own, rest) = if set <= total { (slots[i].minutes(), total - set) } else { (0, total) }
  all_do = set > total or not slots.any(it => it is :unset)
  count = slots.count(it => it.takes_rest(all_do))
  if count == 0 or not slots[i].takes_rest(all_do) { return own }
  earlier = slots[..i].count(it => it.takes_rest(all_do))
  own + rest / count + (if earlier < rest % count { 1 } else { 0 })
}

pub fn spread(total: Size, slots: [Slot]) -> List<Int> {
  claim result.size == slots.size
  claim every i in 0..slots.size { result[i] == share_at(total, slots, i) }
  claim if any slot in slots { slot is not :outside } { result.sum() == total }
  claim every i in 0..slots.size { 0 <= result[i] <= total }
  claim every i in 0..slots.size {
    if slots[i] is :outside { result[i] == 0 }
  }

  claim every i in 0..slots.size {
    if add_up(total, slots) and slots[i] is :set(minutes) { result[i] == minutes }
  }

  // The unset nights are even, and the leftover minutes go to the earliest.
  claim every j in 0..slots.size {
    every i in 0..j {
      if slots[i] is :unset and slots[j] is :unset { result[j] <= result[i] <= result[j] + 1 }
    }
  }

  set = slots.sum(it => Int(it.minutes()))
  if set > total { return deal(total, slots, all_do: true) }

  dealt = deal(total - set, slots, all_do: not slots.any(it => it is :unset))
  List.filled_by(slots.size, i => dealt[i] + slots[i].minutes())
}

// Splits `rest` evenly among the nights that take it.
fn deal(rest: Size, slots: [Slot], all_do: Bool) -> List<Int> {
  spec takers = slots.count(it => it.takes_rest(all_do))
  claim result.size == slots.size
  claim every i in 0..slots.size {
    earlier = slots[..i].count(it => it.takes_rest(all_do))
    result[i]
      == if takers > 0 and slots[i].takes_rest(all_do) {
        rest / takers + (if earlier < rest % takers { 1 } else { 0 })
      } else {
        0
      }
  }

  claim if takers > 0 { result.sum() == rest }
  claim every i in 0..slots.size { 0 <= result[i] <= rest }
  claim every j in 0..slots.size {
    every i in 0..j {
      if slots[i].takes_rest(all_do) and slots[j].takes_rest(all_do) {
        result[j] <= result[i] <= result[j] + 1
      }
    }
  }

  count = slots.count(it => it.takes_rest(all_do))
  if count == 0 { return List.filled(slots.size, 0) }

  (share, leftover) = (rest / count, rest % count)
  var shares = List<Int>(), given = 0
  for at, slot in slots {
    invariant shares.size == at and given == slots[..at].count(it => it.takes_rest(all_do))
    invariant every i in 0..at {
      earlier = slots[..i].count(it => it.takes_rest(all_do))
      if slots[i].takes_rest(all_do) {
        shares[i] == share + (if earlier < leftover { 1 } else { 0 })
      }
    }

    invariant shares.sum() == given * share + min(given, leftover)
    invariant every i in 0..at {
      if slots[i].takes_rest(all_do) {
        (shares[i] == share + 1 and leftover > 0) or (shares[i] == share and given > leftover)
      } else {
        shares[i] == 0
      }
    }

    invariant every j in 0..at {
      every i in 0..j {
        if slots[i].takes_rest(all_do) { shares[j] <= shares[i] }
      }
    }

    if slot.takes_rest(all_do) {
      shares.push(if given < leftover { share + 1 } else { share })
      given += 1
    } else {
      shares.push(0)
    }
  }

  shares
}

// The most that a night can take, if it has this much room and its setting isn't to be raised.
pub fn Slot.most(self, room: NightMinutes) -> NightMinutes {
  match self {
    :outside => 0
    :unset => room
    :set(minutes) => min(minutes, room)
  }
}

pub spec fn most_in_all(slots: [Slot], rooms: [NightMinutes]) -> Int {
  require rooms.size == slots.size

  range_list(0, slots.size).sum(i => slots[i].most(rooms[i]))
}

pub fn capacity(slots: [Slot], rooms: [NightMinutes]) -> Int {
  require rooms.size == slots.size
  claim result == most_in_all(slots, rooms)

  var sum = 0
  for i in 0..slots.size { sum += slots[i].most(rooms[i]) }
  sum
}

// Sets each night that's over its room to that room, and repeats until none is over.
pub fn trim(total: Size, slots: [Slot], rooms: [NightMinutes]) -> List<Slot> {
  proved require rooms.size == slots.size
  proved require add_up(total, slots) and total <= most_in_all(slots, rooms)
  claim result.size == slots.size and add_up(total, result)
  claim every i in 0..slots.size { share_at(total, result, i) <= rooms[i] }
  claim is_trimmed(slots, result, rooms)
  claim terminates

  var row = List.filled_by(slots.size, i => slots[i])
  loop {
    invariant row.size == slots.size and add_up(total, row) and is_trimmed(slots, row, rooms)
    decreases range_list(0, slots.size).count(i => row[i] != :set(rooms[i]))

    shares = spread(total, row)
    if not is_over(shares, rooms) { return row }
    next =
      List.filled_by(row.size, i => if shares[i] > rooms[i] { Slot.set(rooms[i]) } else { row[i] })
    proof still_adds_up(total, slots, next, shares, rooms)
    row = next
  }
}

fn is_over(shares: [Int], rooms: [NightMinutes]) -> Bool {
  require shares.size == rooms.size
  claim result == (any i in 0..shares.size { shares[i] > rooms[i] })

  for i, minutes in shares {
    if minutes > rooms[i] { return true }
  }

  false
}

// Whether each night is as it was, or else is set to its room, which is less than any setting it
// had.
pub spec fn is_trimmed(was: [Slot], now: [Slot], rooms: [NightMinutes]) -> Bool {
  now.size == was.size and rooms.size == was.size and every i in 0..was.size {
    now[i] == was[i]
      or (now[i] == :set(rooms[i]) and (was[i] is :unset or was[i].minutes() > rooms[i]))
  }
}

// A round of trimming sets no more than the nights had. If it leaves none unset, each has its most.
proof fn still_adds_up(
  total: Size,
  first: [Slot],
  next: [Slot],
  shares: [Int],
  rooms: [NightMinutes],
) {
  require is_trimmed(first, next, rooms) and total <= most_in_all(first, rooms)
  require shares.size == next.size and shares.sum() <= total
  require every i in 0..next.size {
    next[i].minutes() <= shares[i] and next[i].minutes() <= rooms[i]
  }

  claim add_up(total, next)

  sums_by_position(next, shares)
  positions = range_list(0, next.size)
  sum_le(positions, i => next[i].minutes(), i => shares[i])
  if every slot in next { slot is not :unset } {
    sum_same(positions, i => next[i].minutes(), i => first[i].most(rooms[i]))
  }
}

pub proof fn sums_by_position(slots: [Slot], shares: [Int]) {
  claim slots.sum(it => it.minutes()) == range_list(0, slots.size).sum(i => slots[i].minutes())
  claim shares.sum() == range_list(0, shares.size).sum(i => shares[i])
}
