// A slow model of the arithmetic, which calls none of the code that it checks.
import time { Date }
import ./grade { Group }
import ./load { HeavyNight, Overload }
import ./term { Term, Weekday }
import ./work { Work }

pub fn is_open(term: Term, day: Date, weekdays: [Weekday]) -> Bool {
  a_monday = Date { year: 2027, month: 3, day: 1 }
  week: [Weekday] = [:monday, :tuesday, :wednesday, :thursday, :friday, :saturday, :sunday]
  term.first_day <= day <= term.last_day
    and weekdays.has(week[time.days_between(a_monday, day).floor_mod(7)])
    and not term.breaks.any(pause => pause.first_day <= day <= pause.last_day)
}

pub fn school_nights(term: Term) -> List<Date> {
  term.first_day.through(term.last_day).filter(day => is_open(term, day, term.homework_nights))
}

pub fn nights_for(term: Term, work: Work) -> List<Date> {
  school_nights(term).filter(night => work.start <= night < work.due)
}

pub fn setting(work: Work, night: Date) -> Int? {
  for it in work.set_nights {
    if it.night == night { return it.minutes }
  }

  none
}

// Returns the minutes for each school night. Those that aren't set are dealt out one at a time,
// like cards.
pub fn shares(term: Term, work: Work) -> List<Int> {
  (nights, own) = (school_nights(term), nights_for(term, work))
  var minutes = nights.map(night => if own.has(night) { setting(work, night) else 0 } else { 0 })
  unset = own.filter(night => setting(work, night) is none)
  hands = (if unset.is_empty() { own } else { unset }).filter_map(night => nights.find(night))
  if hands.is_empty() { return minutes }
  rest = work.minutes - minutes.sum()
  for minute in 0..rest { minutes[hands[minute % hands.size]] += 1 }
  minutes
}

// Returns a group's minutes for each school night.
pub fn dealt(term: Term, group: Group, works: [Work]) -> List<Int> {
  var minutes = List.filled(school_nights(term).size, 0)
  for work in works {
    if not group.subject_ids.has(work.subject_id) { continue }
    for i, share in shares(term, work) { minutes[i] += share }
  }

  minutes
}

// The warning that's due when a term's work goes from `before` to `after`.
pub fn overloads(term: Term, groups: [Group], before: [Work], after: [Work]) -> List<Overload> {
  var found = List<Overload>()
  for group in groups {
    (was, now) = (dealt(term, group, before), dealt(term, group, after))
    var nights = List<HeavyNight>()
    for i, night in school_nights(term) {
      if now[i] > term.nightly_limit and now[i] > was[i] {
        nights.push(HeavyNight { night, minutes: now[i] })
      }
    }

    if not nights.is_empty() {
      found.push(Overload { group: group.name, students: group.students, nights })
    }
  }

  found
}

// Returns the minutes for each school night once `work` is fitted, and how many found no night.
// `current` is in the same subject. Each unset minute is dealt to the next night that has room.
pub fn fitted(
  term: Term,
  groups: [Group],
  others: [Work],
  current: Work?,
  work: Work,
) -> (List<Int>, Int) {
  (nights, own) = (school_nights(term), nights_for(term, work))
  rooms = List.filled_by(nights.size, i => {
    free = groups
      .filter(group => group.subject_ids.has(work.subject_id))
      .map(group => term.nightly_limit - dealt(term, group, others)[i])
    max(free.min() else work.minutes, current.map(was => shares(term, was)[i]) else 0)
  })

  var minutes = List.filled(nights.size, 0), hands = List<Size>()
  for i, night in nights {
    if not own.has(night) { continue }
    if setting(work, night) is some(set) { minutes[i] = min(set, rooms[i]) } else { hands.push(i) }
  }

  var rest = work.minutes - minutes.sum()
  while rest > 0 {
    next = hands.filter(i => minutes[i] < rooms[i]).min_by(i => (minutes[i], i)) else break
    minutes[next] += 1
    rest -= 1
  }

  (minutes, rest)
}

// Returns the minutes that `other` has on the nights that it shares with `work`, if there are any.
pub fn shared_minutes(term: Term, today: Date, groups: [Group], work: Work, other: Work) -> Int? {
  (own, theirs) = (shares(term, work), shares(term, other))
  var found = List<Int>()
  for i, night in school_nights(term) {
    takes_both = groups.any(
      group => group.subject_ids.has(work.subject_id) and group.subject_ids.has(other.subject_id)
    )
    if night >= today and own[i] > 0 and theirs[i] > 0 and takes_both { found.push(theirs[i]) }
  }

  if found.is_empty() { none } else { found.sum() }
}
