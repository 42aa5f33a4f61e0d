// How dates and work are written, both on the page and in the server's refusals.
import time { Date }
import ./term { weekday_of }
import ./work { Work }

// As in "Mar 5".
pub fn month_and_day(date: Date) -> Text {
  "{time.month_names[date.month - 1].first_bytes(3)} {date.day}"
}

// As in "Fri, Mar 5".
pub fn day(date: Date) -> Text { "{weekday_of(date).label}, {month_and_day(date)}" }

pub fn period(first: Date, last: Date) -> Text {
  if first == last {
    month_and_day(first)
  } else {
    "{month_and_day(first)} – {month_and_day(last)}"
  }
}

// As in "Ann's “Essay” (140 min)".
pub fn whose_work(teacher: Str, title: Str, minutes: Int) -> Text {
  "{teacher}'s “{title}” ({minutes} min)"
}

// As in "4 nights of 25–26 min".
pub fn pace(work: Work, nights: [Date]) -> Text {
  shares = work.night_by_night(nights).map(it => it.minutes)
  (some(least), some(most)) = (shares.min(), shares.max()) else return "no school nights"
  range = if least == most { "{least}" } else { "{least}–{most}" }
  "{shares.size.with_noun("night", "nights")} of {range} min"
}
