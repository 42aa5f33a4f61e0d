// How an assignment's minutes are spread over its school nights.
import time { Date }

pub type Minutes = Int where 1 <= it <= 6000, "Enter from 1 to 6,000 minutes."

// The part of an assignment that decides who works on it, when, and for how long.
pub data Work { subject_id: Text, start: Date, due: Date, minutes: Minutes }

// Work is handed in at school, so the night of its due date is too late for it.
pub fn Work.covers(self, night: Date) -> Bool { @start <= night and night < @due }

pub fn Work.night_count(self, nights: [Date]) -> Size { nights.count(night => @covers(night)) }

pub fn Work.last_night(self, nights: [Date]) -> Date? { nights.last_where(night => @covers(night)) }

// The minutes that fall on the night at position `i`: an even share, and one more for each of the
// first nights until the leftover minutes run out.
pub spec fn Work.share_on(self, nights: [Date], i: Int) -> Int {
  opaque

  claim result >= 0

  count = nights.count(night => @covers(night))
  if count == 0 or not (0 <= i < nights.size and @covers(nights[i])) { return 0 }
  earlier = nights[..i].count(night => @covers(night))
  @minutes / count + (if earlier < @minutes % count { 1 } else { 0 })
}

// Whether some night before `day` gets more of this than it had of `was`, in the same subject.
pub spec fn Work.adds_before(self, day: Date, nights: [Date], was: Work?) -> Bool {
  any i in 0..nights.size {
    had = if was is some(begun) and begun.subject_id == @subject_id {
      begun.share_on(nights, i)
    } else {
      0
    }

    nights[i] < day and @share_on(nights, i) > had
  }
}

// Returns the minutes that fall on each of `nights`, which are a term's school nights in order.
pub fn Work.spread(self, nights: [Date]) -> List<Int> {
  claim result.size == nights.size
  claim every i in 0..nights.size { result[i] == @share_on(nights, i) }
  claim if @night_count(nights) > 0 { result.sum() == @minutes }
  claim every i in 0..nights.size { 0 <= result[i] <= @minutes }
  claim every i in 0..nights.size {
    if nights[i] < @start or nights[i] >= @due { result[i] == 0 }
  }

  // The split is even, and the leftover minutes go to the earliest nights.
  claim every j in 0..nights.size {
    every i in 0..j {
      if @covers(nights[i]) and @covers(nights[j]) { result[j] <= result[i] <= result[j] + 1 }
    }
  }

  count = @night_count(nights)
  if count == 0 { return List.filled(nights.size, 0) }

  (share, leftover) = (@minutes / count, @minutes % count)
  var shares = List<Int>(), given = 0
  for at, night in nights {
    invariant shares.size == at and given == @night_count(nights[..at])
    invariant every i in 0..at { shares[i] == @share_on(nights, i) }
    invariant shares.sum() == given * share + min(given, leftover)
    invariant every i in 0..at {
      if @covers(nights[i]) {
        (shares[i] == share + 1 and leftover > 0) or (shares[i] == share and given > leftover)
      } else {
        shares[i] == 0
      }
    }

    invariant every j in 0..at {
      every i in 0..j {
        if @covers(nights[i]) { shares[j] <= shares[i] }
      }
    }

    if @covers(night) {
      shares.push(if given < leftover { share + 1 } else { share })
      given += 1
    } else {
      shares.push(0)
    }
  }

  shares
}
