// A term's calendar: the days on which work can be due, and the nights on which it can be done.
import time { Date }
import ./grade { Name }
import ./work { Work }

pub table Weekday | label: Str {
  monday          | "Mon"
  tuesday         | "Tue"
  wednesday       | "Wed"
  thursday        | "Thu"
  friday          | "Fri"
  saturday        | "Sat"
  sunday          | "Sun"
}

pub fn weekday_of(day: Date) -> Weekday { Weekday.all[day.weekday() - 1] }

pub type Weekdays = List<Weekday> where 1 <= it.size <= 7, "Tick at least one."
pub type NightlyLimit = Int where 1 <= it <= 600, "Choose a limit from 1 to 600 minutes."

// Days with no school and no homework. A holiday is a break of one day.
pub data Break { key id: Int, name: Name, first_day: Date, last_day: Date }
  where first_day <= last_day, "A break can't end before it begins."

pub type Breaks = List<Break> where it.size <= 50, "A term can have up to 50 breaks."

pub data Term {
  name: Name,
  first_day: Date,
  last_day: Date,
  nightly_limit: NightlyLimit = 90,
  school_days: Weekdays = [:monday, :tuesday, :wednesday, :thursday, :friday],
  homework_nights: Weekdays = [:monday, :tuesday, :wednesday, :thursday],
  breaks: Breaks = [],
  time_zone: Text = "UTC",
}
  where 1 <= time.days_between(first_day, last_day) <= 366,
    "A term ends after it begins, and lasts a year at most."

pub fn Term.includes(self, day: Date) -> Bool { @first_day <= day <= @last_day }

pub fn Term.overlaps(self, other: Term) -> Bool {
  @first_day <= other.last_day and other.first_day <= @last_day
}

pub fn Term.break_on(self, day: Date) -> Break? {
  @breaks.first_where(pause => pause.first_day <= day <= pause.last_day)
}

fn Term.is_in_session(self, day: Date) -> Bool { @includes(day) and @break_on(day) is none }

pub fn Term.is_school_day(self, day: Date) -> Bool {
  @is_in_session(day) and @school_days.has(weekday_of(day))
}

pub fn Term.days(self) -> List<Date> { @first_day.through(@last_day) }

// The term's school nights, in order.
pub fn Term.nights(self) -> List<Date> {
  @days().filter(day => @is_in_session(day) and @homework_nights.has(weekday_of(day)))
}

// Whether `work` lies inside the term, and has somewhere for its minutes to go.
pub fn Term.has_nights_for(self, work: Work) -> Bool {
  @includes(work.start) and @includes(work.due) and work.night_count(@nights()) > 0
}
