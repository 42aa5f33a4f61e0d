// The lemmas that lead from a list of settings to the nights that they're for.
part of work

// Whichever nights a term has, theirs are some of the set minutes. They're all of them if every
// setting is for one of the work's nights.
pub proof fn Work.counts_each_setting_once(self, nights: [Date]) {
  require every j in 0..nights.size {
    every i in 0..j { nights[i] < nights[j] }
  }

  spec counted = nights.map(night => @slot(night)).sum(it => it.minutes())
  claim counted <= @set_minutes()
  claim if are_in_order(@set_nights)
      and (every day: Date {
        if @setting(day) is not none { nights.has(day) and @covers(day) }
      }) {
    counted == @set_minutes()
  }

  finds_each_once(@set_nights, nights)
  prove counted == nights.sum(night => @slot(night).minutes())
  sum_le(nights, night => @slot(night).minutes(), night => minutes_for(@set_nights, night))
  prove every it in @set_nights { @setting(it.night) is not none }
  if every day: Date {
    if @setting(day) is not none { @covers(day) }
  } {
    sum_same(nights, night => @slot(night).minutes(), night => minutes_for(@set_nights, night))
  }
}

spec fn minutes_for(settings: [SetNight], night: Date) -> Int {
  settings.first_where(it => it.night == night)?.minutes else 0
}

proof fn finds_each_once(settings: [SetNight], nights: [Date]) {
  require every j in 0..nights.size {
    every i in 0..j { nights[i] < nights[j] }
  }

  spec found = nights.sum(night => minutes_for(settings, night))
  claim found <= settings.sum(it => Int(it.minutes))
  claim if are_in_order(settings) and (every it in settings { nights.has(it.night) }) {
    found == settings.sum(it => Int(it.minutes))
  }

  first = settings.first() else return
  rest = settings[1..]
  finds_each_once(rest, nights)
  prove every night in nights {
    minutes_for(settings, night)
      == if night == first.night { first.minutes } else { minutes_for(rest, night) }
  }

  if nights.find(first.night) is some(at) {
    sum_differs_at(
      nights,
      at,
      night => minutes_for(settings, night),
      night => minutes_for(rest, night),
    )
  } else {
    sum_same(nights, night => minutes_for(settings, night), night => minutes_for(rest, night))
  }
}
