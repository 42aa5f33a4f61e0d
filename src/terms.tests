import test_tabs { css }
import server/scenarios
import ../share/by_hand
import ../share/grade { Group }
import ../share/term { Weekday, Weekdays, march, spring }
import ../share/work { Work, work_in }
import ./account { signed_in }
import ./calendar
import ./main { play }
import ./school { busy_school, open_school }

with scenarios

test "a coordinator adds a term, changes its limit and nights, and removes it" with test_tabs {
  play(() => {
    tab = signed_in("admin").open_tab("/setup")
    tab.click("Add a term")
    tab.type("Name", "Spring")
    tab.type("First day", "2027-03-01")
    tab.type("Last day", "2027-02-26")
    tab.click("Add a break")
    tab.type("Break", "Field trip")
    tab.type("From", "2027-03-10")
    tab.type("Through", "2027-03-12")
    tab.click("Save term")
    expect tab.screen().contains("A term ends after it begins, and lasts a year at most.")
    tab.type("Last day", "2027-03-26")
    tab.click("Save term")
    expect tab.texts(css("#terms small")) == ["Mar 1 – Mar 26, 2027 · 14 school nights"]
    expect tab.is_visible("90 min a night")

    tab.click("Edit Spring")
    tab.type("Nightly limit, in minutes", "75")
    tab.click("Sun night")
    tab.click("Save term")
    expect tab.has_text(css("#terms"), "17 school nights") and tab.is_visible("75 min a night")

    tab.click("Remove Spring")
    tab.click("Remove")
    expect tab.count(css("#terms li")) == 0
  })
}

test "a term needs a real time zone, and can't share a day with another" {
  play(() => {
    admin = signed_in("admin")
    expect admin.send(Server.terms.add(Term { ..spring(), time_zone: "Mars" })) fails e
      and e.message.starts_with("Choose a time zone")

    _ = admin.send(Server.terms.add(spring()))
    next = Term { name: "Next", first_day: march(26), last_day: march(31) }
    expect admin.send(Server.terms.add(next)) fails e and e.message == "Those dates overlap Spring."
    _ = admin.send(Server.terms.add(Term { ..next, first_day: march(27) }))
  })
}

test "a coordinator is warned of a break that squeezes work over the limit, and may still save it"
    with test_tabs {
  play(() => {
    school = open_school()
    _ = school.assign(school.ann, "Mural", work_in(school.art, 15, 19, 240))
    tab = school.cora.open_tab("/setup/terms/{school.term_id}")
    expect not tab.is_visible(css(".verdict"))
    tab.type("Through", "2027-03-17")
    expect tab.texts(css(".overloads li"))
      == ["Artists (12 students): 1 night over, reaching 240 min on Thu, Mar 18"]

    tab.click("Save term")
    expect school.ann.open_tab("/").texts(css(".heat.heat-over")) == ["240"]
  })
}

type Limit = Int where 25 <= it <= 70

// A break of two days that begins on one of these leaves each of `busy_school`'s assignments a
// night, as long as there's homework on Mondays.
type BreakStart = Int where 2 <= it <= 6

test "a term's form warns of each group that it takes over its limit, or further over" (
  old_limit: Limit,
  new_limit: Limit?,
  break_start: BreakStart?,
  toggled: Weekdays,
) with test_tabs {
  set_time_limit(5m)
  play(() => {
    school = busy_school()
    school.set_limit(old_limit)
    tab = school.cora.open_tab("/setup/terms/{school.term_id}")
    tab.type("Nightly limit, in minutes", "{new_limit else old_limit}")
    for weekday in toggled.filter(it => it != :monday) { tab.click("{weekday.label} night") }
    if break_start is some(day) {
      tab.type("From", "{march(day)}")
      tab.type("Through", "{march(day + 1)}")
    }

    warned = tab.texts(css(".overloads li"))
    tab.click("Save term")
    expect tab.address() == "/setup"

    plan = school.cora.send(Server.calendar.plan(school.term_id)) else panic("the term exists")
    (was, works) =
      (Term { ..spring(), nightly_limit: old_limit }, plan.assignments.map(it => it.details.work))
    expect warned == plan.groups.filter_map(it => warning_by_hand(it.group, works, was, plan.term))
  })
}

fn warning_by_hand(group: Group, works: [Work], was: Term, now: Term) -> Text? {
  (old_load, new_load) = (by_hand.dealt(was, group, works), by_hand.dealt(now, group, works))
  var count = 0, most = 0, worst_night = now.first_day
  for i, night in by_hand.school_nights(now) {
    before = by_hand.school_nights(was).find(night).map(at => old_load[at]) else 0
    (old_excess, excess) = (before - was.nightly_limit, new_load[i] - now.nightly_limit)
    if excess <= 0 or (excess <= old_excess and new_load[i] <= before) { continue }
    count += 1
    if new_load[i] > most { (most, worst_night) = (new_load[i], night) }
  }

  if count == 0 { return none }
  "{group.name} ({group.students} students): {count.with_noun("night", "nights")} over, "
    + "reaching {most} min on {words.day(worst_night)}"
}
