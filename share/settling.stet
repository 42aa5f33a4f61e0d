// What a save does with the settings that were entered for an assignment's nights.
import time { Date }
import ./slots { NightMinutes }
import ./term { Term }
import ./words
import ./work { SetNight, Work, are_in_order }

// Returns why `entered`'s settings can't be taken, if they can't. Those that the teacher's last
// version `had` are never the reason, since a save keeps or drops them as NOTES.md says.
pub fn objection(term: Term, today: Date, had: [SetNight], entered: Work) -> Text? {
  claim (result is none) == (every j, it in entered.set_nights {
    (had.has(it) or (it.night >= today and term.is_night_for(entered, it.night)))
      and every i in 0..j { entered.set_nights[i].night != it.night }
  })

  nights = term.nights()
  for at, it in entered.set_nights {
    if entered.set_nights[..at].any(earlier => earlier.night == it.night) {
      return "{words.day(it.night)} is set twice."
    }

    if had.has(it) { continue }
    if not (entered.covers(it.night) and nights.has(it.night)) {
      return "{words.day(it.night)} isn't one of this assignment's nights."
    }

    if it.night < today {
      return "{words.day(it.night)} has gone, so its minutes can't be set."
    }
  }

  none
}

// Returns the work that's judged and saved when `entered` is. If that changes nothing, it's
// `current` just as it stands, so that a rename keeps an approval.
pub fn as_saved(term: Term, today: Date, current: Work?, entered: Work) -> Work {
  claim result == Work { ..entered, set_nights: result.set_nights }
  claim if current == entered { result == entered }
  claim every day: Date {
    if term.includes(day) and day >= today and entered.covers(day) {
      result.setting(day) == entered.setting(day)
    }
  }

  claim current == result or are_in_order(result.set_nights)
  claim current == result or every day: Date {
    result.setting(day) == saved_setting(term, today, current, entered, day)
  }

  work = settled(term, today, current, entered)
  was = current else return work
  has_same_terms = Work { ..work, set_nights: was.set_nights } == was
  if has_same_terms and work == settled(term, today, current, was) { was } else { work }
}

// A save keeps the settings from today on that are within the work's dates. Begun work also has
// each night that has gone set to what the calendar has.
pub spec fn saved_setting(
  term: Term,
  today: Date,
  current: Work?,
  entered: Work,
  day: Date,
) -> Int? {
  if not (term.includes(day) and entered.covers(day)) { return none }
  if day >= today { return try entered.setting(day) }
  if not entered.continues(current) { return none }
  (try current).share_on(term.nights(), try term.nights().find(day))
}

fn settled(term: Term, today: Date, current: Work?, entered: Work) -> Work {
  claim result == Work { ..entered, set_nights: result.set_nights }
  claim every day: Date {
    result.setting(day) == saved_setting(term, today, current, entered, day)
  }

  claim are_in_order(result.set_nights)

  has_begun = entered.start < today and entered.continues(current)
  if entered.set_nights.is_empty() and not has_begun { return entered }

  (days, nights) = (term.days(), term.nights())
  had = (current else entered).spread(nights)
  var settings = List<NightMinutes?>()
  for at, day in days {
    invariant settings.size == at
    invariant every i in 0..at {
      settings[i] == saved_setting(term, today, current, entered, days[i])
    }

    settings.push(
      if not entered.covers(day) {
        none
      } else if day >= today {
        entered.setting(day)
      } else if has_begun and nights.find(day) is some(i) {
        NightMinutes(had[i])
      } else {
        none
      }
    )
  }

  work = entered.with_settings(days, settings)
  prove every day in days {
    work.setting(day) == saved_setting(term, today, current, entered, day)
  }

  work
}
