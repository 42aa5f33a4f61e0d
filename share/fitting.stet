// Fits an assignment around the other work, by setting the nights that have too little room for it.
import time { Date }
import ./planner { Planner, is_allowed }
import ./settling
import ./slots { NightMinutes, Slot }
import ./work { Work }

part proofs/fitting

// `fitted` has what to enter, which leaves out the nights that have gone.
pub type Fit = fitted(Work) | too_many(minutes: Int)

// This is for work that has no problem but its overloads.
pub fn fit(planner: Planner, entered: Work) -> Fit {
  require planner.problem(planner.as_saved(entered)) is none
  require not planner.room.overloads(planner.as_saved(entered)).is_empty()
  spec wanted = planner.as_saved(entered)

  // Every saved assignment's settings are within its total.
  claim if result is :fitted(found)
      and (planner.current is none
        or (planner.current is some(was) and was.set_minutes() <= was.minutes)) {
    needs_no_approval(planner, planner.as_saved(found))
  }

  claim if result is :fitted(found) {
    found == Work { ..entered, set_nights: found.set_nights }
      and every i, night in planner.room.nights {
        night < planner.today
          or found.setting(night) == wanted.setting(night)
          or (found.setting(night) is some(minutes)
            and planner.room.is_room(wanted, i, minutes, planner.room.groups.size))
      }
  }

  // It's only refused if no way of sharing out the minutes has room for them all.
  claim if result is :too_many(excess) {
    excess > 0 and every other: Work {
      if could_stand_in(planner, other, wanted) { other.minutes <= wanted.minutes - excess }
    }
  }

  (work, nights) = (planner.as_saved(entered), planner.room.nights)
  proof staying_overloads_nobody(planner)
  prove planner.current != work
  (row, rooms) = (nights.map(night => work.slot(night)), planner.room.for_each_night(work))
  excess = work.minutes - slots.capacity(row, rooms)
  if excess > 0 {
    prove every other: Work {
      if could_stand_in(planner, other, work) { other.minutes <= work.minutes - excess }
    } by {
      takes_no_more(planner, other, work, row, rooms)
    }

    return :too_many(excess)
  }

  trimmed = slots.trim(work.minutes, row, rooms)
  prove is_settled(planner, work)
  fitted = filled_in(planner, work, trimmed, keeps_others: true)
  proof is_saved_as_trimmed(planner, work, fitted, trimmed, rooms, true)
  if planner.as_saved(fitted).set_minutes() <= work.minutes { return :fitted(fitted) }

  // The total no longer covers the settings for nights that the term has taken away.
  bare = filled_in(planner, work, trimmed, keeps_others: false)
  proof is_saved_as_trimmed(planner, work, bare, trimmed, rooms, false)
  :fitted(bare)
}

spec fn needs_no_approval(planner: Planner, work: Work) -> Bool {
  is_allowed(planner.term, planner.today, planner.current, work)
    and planner.room.overloads(work).is_empty()
}

// Whether `other` shares out some or all of `work` on the same nights, with no more on a night than
// is set for it, and overloads nobody.
spec fn could_stand_in(planner: Planner, other: Work, work: Work) -> Bool {
  nights = planner.room.nights
  other.subject_id == work.subject_id
    and (other.start == work.start and other.due == work.due and other.minutes <= work.minutes)
    and (every i, night in nights {
      if work.setting(night) is some(minutes) { other.share_on(nights, i) <= minutes }
    })
    and planner.room.has_room_for(other)
}

// Returns `work` with `row` as its nights from today on. `keeps_others` is about its settings for
// days that aren't school nights.
fn filled_in(planner: Planner, work: Work, row: [Slot], keeps_others: Bool) -> Work {
  require row.size == planner.room.nights.size
  claim is_filled_in(planner, work, row, keeps_others, result)

  days = planner.term.days()
  settings = days.map(day => setting_from(planner, work, row, keeps_others, day))
  work.with_settings(days, settings)
}

fn setting_from(
  planner: Planner,
  work: Work,
  row: [Slot],
  keeps_others: Bool,
  day: Date,
) -> NightMinutes? {
  if day < planner.today { return none }
  if planner.room.nights.find(day) is some(i) { return (try row.get(i)).setting() }
  if keeps_others { work.setting(day) } else { none }
}
