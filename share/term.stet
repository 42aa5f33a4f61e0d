// A term's calendar: the days on which work can be due, and the nights on which it can be done.
import time { Date }
import ./grade { Name }
import ./work { Work }

pub table Weekday | label: Str {
  monday          | "Mon"
  tuesday         | "Tue"
  wednesday       | "Wed"
  thursday        | "Thu"
  friday          | "Fri"
  saturday        | "Sat"
  sunday          | "Sun"
}

pub fn weekday_of(day: Date) -> Weekday {
  claim day.weekday() == match result {
    :monday => 1
    :tuesday => 2
    :wednesday => 3
    :thursday => 4
    :friday => 5
    :saturday => 6
    :sunday => 7
  }

  Weekday.all[day.weekday() - 1]
}

pub type Weekdays = List<Weekday> where 1 <= it.size <= 7, "Tick at least one."
pub type NightlyLimit = Int where 1 <= it <= 600, "Choose a limit from 1 to 600 minutes."

// Days with no school and no homework. A holiday is a break of one day.
pub data Break { key id: Int, name: Name, first_day: Date, last_day: Date }
  where first_day <= last_day, "A break can't end before it begins."

pub type Breaks = List<Break> where it.size <= 50, "A term can have up to 50 breaks."

pub data Term {
  name: Name,
  first_day: Date,
  last_day: Date,
  nightly_limit: NightlyLimit = 90,
  school_days: Weekdays = [:monday, :tuesday, :wednesday, :thursday, :friday],
  homework_nights: Weekdays = [:monday, :tuesday, :wednesday, :thursday],
  breaks: Breaks = [],
  time_zone: Text = "UTC",
}
  where 1 <= time.days_between(first_day, last_day) <= 366,
    "A term ends after it begins, and lasts a year at most."

pub fn Term.includes(self, day: Date) -> Bool { @first_day <= day <= @last_day }

pub fn Term.overlaps(self, other: Term) -> Bool {
  claim result == (any day: Date { @includes(day) and other.includes(day) })

  @first_day <= other.last_day and other.first_day <= @last_day
}

pub fn Term.break_on(self, day: Date) -> Break? {
  @breaks.first_where(pause => pause.first_day <= day <= pause.last_day)
}

fn Term.is_in_session(self, day: Date) -> Bool { @includes(day) and @break_on(day) is none }

// Whether `day` is in the term, in none of its breaks, and on one of `weekdays`.
pub spec fn Term.is_open_on(self, day: Date, weekdays: [Weekday]) -> Bool {
  @first_day <= day <= @last_day
    and (every pause in @breaks { day < pause.first_day or day > pause.last_day })
    and weekdays.has(weekday_of(day))
}

// Whether `night` is a school night, from `work`'s start date up to the night before it's due.
pub spec fn Term.is_night_for(self, work: Work, night: Date) -> Bool {
  @is_open_on(night, @homework_nights) and work.start <= night < work.due
}

pub fn Term.is_school_day(self, day: Date) -> Bool {
  claim result == @is_open_on(day, @school_days)

  @is_in_session(day) and @school_days.has(weekday_of(day))
}

pub fn Term.days(self) -> List<Date> {
  claim every day: Date { result.has(day) == (@first_day <= day <= @last_day) }
  claim every j in 0..result.size {
    every i in 0..j { result[i] < result[j] }
  }

  @first_day.through(@last_day)
}

// The term's school nights, in order.
pub fn Term.nights(self) -> List<Date> {
  claim every day: Date { result.has(day) == @is_open_on(day, @homework_nights) }
  claim every j in 0..result.size {
    every i in 0..j { result[i] < result[j] }
  }

  @days().filter(day => @is_in_session(day) and @homework_nights.has(weekday_of(day)))
}

// Whether `work` lies inside the term, and has somewhere for its minutes to go.
pub fn Term.has_nights_for(self, work: Work) -> Bool {
  claim result
    == (@first_day <= work.start
      and work.due <= @last_day
      and any night: Date { @is_night_for(work, night) })

  @includes(work.start) and @includes(work.due) and work.night_count(@nights()) > 0
}

// The brief's rule for spreading work, by dates and not by positions in a list.
pub proof fn spreads_over_school_nights(term: Term, work: Work) {
  require any night: Date { term.is_night_for(work, night) }

  spec nights = term.nights()
  spec shares = work.spread(nights)
  claim shares.sum() == work.minutes
  claim every i, night in nights {
    shares[i] == 0 or (shares[i] > 0 and term.is_night_for(work, night))
  }

  claim every i, earlier in nights {
    every j, later in nights {
      are_unset = work.setting(earlier) is none and work.setting(later) is none
      if are_unset and work.start <= earlier < later < work.due {
        shares[j] <= shares[i] <= shares[j] + 1
      }
    }
  }
}
