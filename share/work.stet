// How an assignment's minutes are spread over its school nights.
import time { Date }
import ./slots { NightMinutes, Slot }

part proofs/work

pub type Minutes = Int where 1 <= it <= 6000, "Enter from 1 to 6,000 minutes."

// A night whose minutes its teacher chose, or that had gone when they last changed the work.
pub data SetNight { key night: Date, minutes: NightMinutes }

// The part of an assignment that decides who works on it, when, and for how long. A setting stays
// while a change to the term has taken its night away.
pub data Work {
  subject_id: Text,
  start: Date,
  due: Date,
  minutes: Minutes,
  set_nights: List<SetNight> = [],
}

// Work is handed in at school, so the night of its due date is too late for it.
pub fn Work.covers(self, night: Date) -> Bool { @start <= night and night < @due }

pub fn Work.night_count(self, nights: [Date]) -> Size { nights.count(night => @covers(night)) }

pub fn Work.last_night(self, nights: [Date]) -> Date? { nights.last_where(night => @covers(night)) }

pub fn Work.setting(self, night: Date) -> NightMinutes? {
  @set_nights.first_where(it => it.night == night)?.minutes
}

// All the minutes that are set, even for nights that the term has taken away and may give back.
pub fn Work.set_minutes(self) -> Int { @set_nights.sum(it => Int(it.minutes)) }

pub spec fn are_in_order(settings: [SetNight]) -> Bool {
  every j in 0..settings.size {
    every i in 0..j { settings[i].night < settings[j].night }
  }
}

// Returns the same work with just these settings, of which there's one or none for each day.
pub fn Work.with_settings(self, days: [Date], settings: [NightMinutes?]) -> Work {
  require settings.size == days.size
  proved require every j in 0..days.size {
    every i in 0..j { days[i] < days[j] }
  }

  claim result == Work { ..self, set_nights: result.set_nights }
  claim every i, day in days { result.setting(day) == settings[i] }
  claim every day: Date { days.has(day) or result.setting(day) is none }
  claim are_in_order(result.set_nights)

  var set_nights = List<SetNight>()
  for at, night in days {
    if settings[at] is some(minutes) { set_nights.push(SetNight { night, minutes }) }
  }

  Work { ..self, set_nights }
}

pub fn Work.slot(self, night: Date) -> Slot {
  if not @covers(night) { return :outside }
  if @setting(night) is some(minutes) { :set(minutes) } else { :unset }
}

// The minutes that fall on the night at position `i`.
pub spec fn Work.share_on(self, nights: [Date], i: Int) -> Int {
  opaque

  claim result >= 0

  slots.share_at(@minutes, nights.map(night => @slot(night)), i)
}

pub spec fn Work.adds_up(self, nights: [Date]) -> Bool {
  slots.add_up(@minutes, nights.map(night => @slot(night)))
}

// Whether some night before `day` gets more of this than it had of `was`, in the same subject.
pub spec fn Work.adds_before(self, day: Date, nights: [Date], was: Work?) -> Bool {
  opaque

  any i in 0..nights.size {
    had = if was is some(begun) and begun.subject_id == @subject_id {
      begun.share_on(nights, i)
    } else {
      0
    }

    nights[i] < day and @share_on(nights, i) > had
  }
}

// Whether this keeps the start and the subject of what it `was`, and so doesn't begin afresh.
pub fn Work.continues(self, was: Work?) -> Bool {
  was is some(begun) and begun.start == @start and begun.subject_id == @subject_id
}

// Whether this continues what it `was`, with the same minutes on every night before `day`.
pub spec fn Work.keeps_past(self, day: Date, nights: [Date], was: Work?) -> Bool {
  was is some(begun)
    and (begun.start == @start and begun.subject_id == @subject_id)
    and every i in 0..nights.size {
      nights[i] >= day or @share_on(nights, i) == begun.share_on(nights, i)
    }
}

// Returns the minutes that fall on each of `nights`, which are a term's school nights in order.
pub fn Work.spread(self, nights: [Date]) -> List<Int> {
  claim result.size == nights.size
  claim every i in 0..nights.size { result[i] == @share_on(nights, i) }
  claim if @night_count(nights) > 0 { result.sum() == @minutes }
  claim every i in 0..nights.size { 0 <= result[i] <= @minutes }
  claim every i in 0..nights.size {
    if nights[i] < @start or nights[i] >= @due { result[i] == 0 }
  }

  claim every i in 0..nights.size {
    if @adds_up(nights) and @slot(nights[i]) is :set(minutes) { result[i] == minutes }
  }

  // The unset nights are even, and the leftover minutes go to the earliest.
  claim every j in 0..nights.size {
    every i in 0..j {
      if @slot(nights[i]) is :unset and @slot(nights[j]) is :unset {
        result[j] <= result[i] <= result[j] + 1
      }
    }
  }

  slots.spread(@minutes, nights.map(night => @slot(night)))
}

pub data Share { key night: Date, minutes: Int }

// The work's own nights, each with its minutes.
pub fn Work.night_by_night(self, nights: [Date]) -> List<Share> {
  shares = @spread(nights)
  List
    .filled_by(nights.size, i => Share { night: nights[i], minutes: shares[i] })
    .filter(it => @covers(it.night))
}
