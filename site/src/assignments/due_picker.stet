// The rest of the term as month calendars, in which each day shows how it would do as a due date.
import time { Date, YearMonth }
import ../../../share/planner { Planner }
import ../../../share/term { Weekday }
import ../../../share/words
import ../../../share/work { Work }

// Each day is tried in place of `work`'s own due date.
pub view DuePicker(planner: Planner, work: Work, on.pick: Date) {
  live term = planner.term
  live first_day = if @term.includes(work.start) { work.start } else { @term.first_day }

  <div class="months">
    for month in @first_day.year_month().through(@term.last_day.year_month()) key "{month}" {
      <Month month={month} planner={planner} work={work} on.pick={on.pick(value)}/>
    }
  </div>
}

view Month(month: YearMonth, planner: Planner, work: Work, on.pick: Date) {
  <div class="month">
    <h3>{time.month_names[month.month - 1]}</h3>
    for weekday in Weekday.all {
      <small aria-hidden="true">{weekday.label.first_bytes(1)}</small>
    }
    for blank in 1..month.first_day().weekday() key blank { <span></span> }
    for day in month.first_day().through(month.last_day()) key day.day {
      <Day
        planner={planner}
        entered={Work { ..work, due: day }}
        is_chosen={day == work.due}
        on.pick={on.pick(day)}
      />
    }
  </div>
}

view Day(planner: Planner, entered: Work, is_chosen: Bool, on.pick) {
  is_ahead = entered.due > planner.today
  work = if is_ahead { planner.as_saved(entered) } else { entered }

  if not is_ahead or planner.problem(work) is not none {
    <span class="closed" data-tip={planner.term.break_on(work.due)?.name}>"{work.due.day}"</span>
  } else {
    groups = planner.room.overloads(work).map(overload => overload.group)
    outcome = if groups.is_empty() { "Fits" } else { "Overloads {groups.join(", ")}" }
    // The keyboard uses the date field, so these aren't stops for Tab.
    <button
      type="button"
      class="plain"
      class.fits={groups.is_empty()}
      class.too-much={not groups.is_empty()}
      tabindex="-1"
      aria-pressed={is_chosen}
      aria-label="{words.day(work.due)}: {outcome}"
      data-tip={outcome}
      on.click={on.pick()}
    >
      "{work.due.day}"
    </button>
  }
}
