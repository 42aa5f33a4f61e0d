// How dates are written, both on the page and in the server's refusals.
import time { Date }
import ./term { weekday_of }

// As in "Mar 5".
pub fn month_and_day(date: Date) -> Text {
  "{time.month_names[date.month - 1].first_bytes(3)} {date.day}"
}

// As in "Fri, Mar 5".
pub fn day(date: Date) -> Text { "{weekday_of(date).label}, {month_and_day(date)}" }

pub fn period(first: Date, last: Date) -> Text {
  if first == last {
    month_and_day(first)
  } else {
    "{month_and_day(first)} – {month_and_day(last)}"
  }
}
