// What a save does with the settings that were entered for an assignment's nights.
import time { Date }
import ./slots { NightMinutes }
import ./term { Term }
import ./words
import ./work { SetNight, Work }

// Returns why `entered`'s settings can't be taken, if they can't. Those that the teacher's last
// version `had` are never the reason, since a save keeps or drops them as NOTES.md says.
pub fn objection(term: Term, today: Date, had: [SetNight], entered: Work) -> Text? {
  claim (result is none) == (every j, it in entered.set_nights {
    (had.has(it) or (it.night >= today and term.is_night_for(entered, it.night)))
      and every i in 0..j { entered.set_nights[i].night != it.night }
  })

  nights = term.nights()
  for at, it in entered.set_nights {
    if entered.set_nights[..at].any(earlier => earlier.night == it.night) {
      return "{words.day(it.night)} is set twice."
    }

    if had.has(it) { continue }
    if not (entered.covers(it.night) and nights.has(it.night)) {
      return "{words.day(it.night)} isn't one of this assignment's nights."
    }

    if it.night < today {
      return "{words.day(it.night)} has gone, so its minutes can't be set."
    }
  }

  none
}

// Returns the work that's judged and saved when `entered` is. If that changes nothing, it's
// `current` just as it stands, so that a rename keeps an approval.
pub fn as_saved(term: Term, today: Date, current: Work?, entered: Work) -> Work {
  claim result == Work { ..entered, set_nights: result.set_nights }
  claim if current == entered { result == entered }
  claim current == result or every day: Date {
    result.setting(day) == saved_setting(term, today, entered, day)
  }

  work = settled(term, today, entered)
  was = current else return work
  has_same_terms = Work { ..work, set_nights: was.set_nights } == was
  if has_same_terms and work == settled(term, today, was) { was } else { work }
}

// A save keeps the settings from today on that are within the work's dates.
pub spec fn saved_setting(term: Term, today: Date, entered: Work, day: Date) -> NightMinutes? {
  if term.includes(day) and entered.covers(day) and day >= today {
    entered.setting(day)
  } else {
    none
  }
}

fn settled(term: Term, today: Date, entered: Work) -> Work {
  claim result == Work { ..entered, set_nights: result.set_nights }
  claim every day: Date {
    result.setting(day) == saved_setting(term, today, entered, day)
  }

  if entered.set_nights.is_empty() { return entered }

  days = term.days()
  entered.with_settings(days, days.map(day => if entered.covers(day) and day >= today {
    entered.setting(day)
  } else {
    none
  }))
}
