import test_tabs { BrowserTab, css }
import server/scenarios { wait }
import ../share/assignment_form { Entries }
import ../share/by_hand
import ../share/plan { Details, Plan }
import ../share/term { Term, march }
import ../share/words
import ../share/work { work_in }
import ./account { signed_in }
import ./assignments
import ./calendar
import ./main { play }
import ./school { School, busy_school, open_school }
import ./terms

with scenarios

fn choose(tab: BrowserTab, subjects: [Str]) {
  for name in subjects {
    tab.type("Their subjects", name)
    tab.click(css("[role=option]", text: name))
  }
}

test "a coordinator adds a group, changes its subjects, and removes it" with test_tabs {
  play(() => {
    tab = open_school().cora.open_tab("/setup")
    tab.click("Add a group")
    tab.type("Name", "All-rounders")
    tab.type("Students", "7")
    tab.click("Save group")
    expect tab.screen().contains("Choose from 1 to 40 subjects.")
    choose(tab, ["Biology", "Art"])
    tab.click("Save group")
    expect tab.has_text(css("#groups"), "All-rounders · 7 students")
    expect tab.texts(css("#groups li:first-child .subject")) == ["Art", "Biology"]

    tab.click("Edit All-rounders")
    tab.press_in("Their subjects", "backspace")
    tab.click("Save group")
    expect tab.texts(css("#groups li:first-child .subject")) == ["Biology"]

    tab.click("Remove All-rounders")
    tab.click("Remove")
    expect tab.texts(css("#groups strong")) == ["Artists", "Scientists"]
  })
}

test "a group needs a name of its own, and subjects that exist" {
  play(() => {
    school = open_school()
    twin = Group { name: "artists", students: 3, subject_ids: [school.art] }
    expect school.cora.send(Server.groups.add(twin)) fails e
      and e.message == "There's already a group called Artists."
    expect school.cora.send(Server.groups.add(Group { ..twin, subject_ids: ["latin"] })) fails e
      and e.message == "One of those subjects has been removed."
  })
}

// On March 15, Art has 60 minutes and Biology has 30.
fn school_with_a_full_night() -> School {
  school = open_school()
  _ = school.assign(school.bo, "Sketch", work_in(school.art, 15, 16, 60))
  _ = school.assign(school.bo, "Lab", work_in(school.biology, 15, 16, 30))
  school
}

fn warned_nights(tab: BrowserTab) -> List<Text> { tab.texts(css(".overloads li")) }

test "a coordinator is warned of a group's nights over the limit, and may still save it"
    with test_tabs {
  play(() => {
    tab = school_with_a_full_night().cora.open_tab("/setup")
    tab.click("Add a group")
    choose(tab, ["Art", "Biology"])
    expect warned_nights(tab) == ["Mon, Mar 15: 90 min"]
    tab.type("Name", "Medics")
    tab.type("Students", "7")
    tab.click("Save group")

    tab.click("Edit Artists")
    choose(tab, ["Biology"])
    expect warned_nights(tab) == ["Mon, Mar 15: 90 min"]
    tab.click("Save group")

    for name in ["Artists", "Medics"] {
      tab.click("Edit {name}")
      tab.type("Name", "New {name}")
      expect not tab.is_visible(css(".verdict"))
      tab.click("Save group")
    }

    tab.click("Calendar")
    expect tab.texts(css(".heat.heat-over")) == ["90", "90"]
  })
}

test "a group's form warns of tonight, but not of a night that has gone" with test_tabs {
  play(() => {
    _ = school_with_a_full_night()
    today = each(15, 16)
    wait(24h * (today - 1))
    tab = signed_in("admin").open_tab("/setup")
    tab.click("Add a group")
    choose(tab, ["Art", "Biology"])
    expect tab.is_visible(css(".verdict")) == (today == 15)
  })
}

test "a group's form warns of each night to come that it takes over a limit, or further over"
    with test_tabs {
  set_time_limit(5m)
  (days_later, is_new) = (each(0, 3, 29), each(true, false))
  is_taken = [each(true, false), each(true, false), each(true, false)]
  play(() => {
    school = busy_school()
    school.set_limit(33)  // Biology alone is over this on March 3, and just reaches it on March 4.
    next = Term { name: "Next", first_day: march(29), last_day: march(31), nightly_limit: 40 }
    term_ids = [school.term_id, school.cora.send(Server.terms.add(next))]
    for subject_id in [school.art, school.biology] {
      details = Details { title: "Project", work: work_in(subject_id, 29, 31, 45) }
      _ = school.bo.send(Server.assignments.add(term_ids[1], Entries.of(details), none))
    }

    wait(24h * days_later)
    cora = signed_in("admin")
    plans = term_ids.map(id => cora.send(Server.calendar.plan(id)) else panic("the term exists"))
    tab = cora.open_tab("/setup")
    tab.click(if is_new { "Add a group" } else { "Edit Scientists" })
    if not is_new {
      for name in ["Biology", "English"] { tab.click("Remove: {name}") }
    }

    var subject_ids = List<Text>()
    for i, subject in plans[0].subjects {
      if not is_taken[i] { continue }
      choose(tab, [subject.name])
      subject_ids.push(subject.id)
    }

    had: List<Text> = if is_new { [] } else { [school.biology, school.english] }
    var expected = List<Text>()
    for plan in plans {
      (before, after) = (minutes_by_hand(plan, had), minutes_by_hand(plan, subject_ids))
      for i, night in by_hand.school_nights(plan.term) {
        if night < march(1 + days_later) or after[i] <= max(plan.term.nightly_limit, before[i]) {
          continue
        }

        expected.push("{words.day(night)}: {after[i]} min")
      }
    }

    expect warned_nights(tab) == expected
  })
}

fn minutes_by_hand(plan: Plan, subject_ids: [Text]) -> List<Int> {
  everyone = Group { name: "Everyone", students: 1, subject_ids: plan.subjects.map(it => it.id) }
  works = plan.assignments.map(it => it.details.work).filter(it => subject_ids.has(it.subject_id))
  by_hand.dealt(plan.term, everyone, works)
}

test "a group isn't saved before its warning has come" with test_tabs {
  play(() => {
    tab = school_with_a_full_night().cora.open_tab("/setup")
    tab.set_network(:late_request(5s), only: "groups/outlooks")
    tab.click("Edit Artists")
    choose(tab, ["Biology"])
    expect tab.is_disabled("Save group")
    wait(10s)
    expect warned_nights(tab) == ["Mon, Mar 15: 90 min"] and not tab.is_disabled("Save group")
  })
}
