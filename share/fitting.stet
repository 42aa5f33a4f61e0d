// Fits an assignment around the other work, by setting the nights that have too little room for it.
import ./planner { Planner }
import ./slots
import ./work { Work }

pub type Fit = fitted(Work) | too_many(minutes: Int)

// `work` is what a save would come to, and has no problem but its overloads.
pub fn fit(planner: Planner, work: Work) -> Fit {
  nights = planner.room.nights
  (row, rooms) = (nights.map(night => work.slot(night)), planner.room.for_each_night(work))
  excess = work.minutes - slots.capacity(row, rooms)
  if excess > 0 { return :too_many(excess) }

  (days, trimmed) = (planner.term.days(), slots.trim(work.minutes, row, rooms))
  fitted = work.with_settings(days, days.map(day => {
    if nights.find(day) is some(i) { trimmed[i].setting() } else { work.setting(day) }
  }))

  if fitted.set_minutes() <= work.minutes { return :fitted(fitted) }

  // The settings for nights that the term has taken away no longer fit in the total.
  :fitted(work.with_settings(nights, trimmed.map(slot => slot.setting())))
}
