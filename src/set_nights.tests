// A teacher sets some of an assignment's nights. The first scenes call the server directly.
import test_tabs { css }
import server/scenarios { wait }
import ../share/term { spring }
import ../share/work { Work, spring_without, with_nights, work_in }
import ./account { signed_in }
import ./in_editor { fill_in, minutes_shown, settings_shown }
import ./main { play }
import ./requests
import ./school { School, first_waiting, open_school }

with scenarios

test "a set night is saved at once if the rest fits, and otherwise needs approval" {
  play(() => {
    school = open_school()
    essay = work_in(school.english, 1, 5, 200)
    expect school.assign(school.ann, "Essay", with_nights(essay, [(2, 0)])) fails e
      and e.message.starts_with("That would take Artists, Scientists over the limit.")
    id = school.assign(school.ann, "Essay", with_nights(essay, [(2, 21)]))
    expect school.nights_of(id) == [60, 21, 60, 59]
    expect school.first_week() == [[60, 21, 60, 59], [60, 21, 60, 59]]

    school.change(id, essay)
    expect school.nights_of(id) == [50, 50, 50, 50]
  })
}

test "settings that can't be kept are refused, with the reason" {
  play(() => {
    school = open_school()
    refusals: List<(Int, List<(Int, Int)>, Text)> = [
      (5, [(2, 201)], "The nights that are set or have gone come to more than the total."),
      (
        5,
        [(1, 40), (2, 40), (3, 40), (4, 40)],
        "Every night is set or has gone, so they have to add up to the total.",
      ),
      (5, [(5, 10)], "Fri, Mar 5 isn't one of this assignment's nights."),
      (5, [(8, 10)], "Mon, Mar 8 isn't one of this assignment's nights."),
      (16, [(10, 10)], "Wed, Mar 10 isn't one of this assignment's nights."),
      (5, [(2, 10), (3, 10), (2, 10)], "Tue, Mar 2 is set twice."),
    ]

    for (due, settings, message) in refusals {
      work = with_nights(work_in(school.english, 1, due, 200), settings)
      expect school.ask(school.ann, "Essay", work) fails e and e.message == message
    }
  })
}

test "a new date drops the settings outside it, and their order doesn't matter" {
  play(() => {
    school = open_school()
    essay = with_nights(work_in(school.english, 1, 5, 100), [(4, 5), (1, 7), (2, 45)])
    id = school.assign(school.ann, "Essay", essay)
    school.change(id, Work { ..work_in(school.english, 2, 4, 100), set_nights: essay.set_nights })
    expect school.assignment(id).details.work
      == with_nights(work_in(school.english, 2, 4, 100), [(2, 45)])
  })
}

test "an approval covers the set nights" {
  play(() => {
    school = open_school()
    essay = work_in(school.english, 1, 5, 280)
    id = school.ask(school.ann, "Essay", with_nights(essay, [(1, 100), (4, 20)]))
    school.approve_first()
    school.change(id, with_nights(essay, [(4, 20), (1, 100)]))
    expect school.assignment(id).approver == "Coordinator"

    expect school.change(id, with_nights(essay, [(1, 101), (4, 20)])) fails _
    school.change(id, with_nights(essay, [(1, 100), (4, 21)]))
    expect school.nights_of(id) == [100, 80, 79, 21] and school.assignment(id).approver is none
  })
}

test "a late request drops its settings for gone nights, and waits in vain if the rest fall short" {
  play(() => {
    school = open_school()
    essay = with_nights(work_in(school.english, 1, 5, 280), [(1, 40), (4, 20)])
    id = school.ask(school.ann, "Essay", essay)
    today = each(2, 4)
    wait(24h * (today - 1))
    if today == 2 {
      school.approve_first()
      expect school.assignment(id).details.work
        == with_nights(work_in(school.english, 2, 5, 280), [(4, 20)])
      expect school.nights_of(id) == [130, 130, 20]
    } else {
      expect school.approve_first() fails e and e.message.starts_with("Every night is set")
      expect school.ann.send(Server.requests.counts()).unapprovable == 1
    }
  })
}

test "begun work keeps the minutes of its gone nights, whatever else changes" {
  play(() => {
    school = open_school()
    id = school.assign(school.ann, "Essay", work_in(school.english, 1, 5, 240))
    _ = school.assign(school.bo, "Sketch", work_in(school.art, 8, 9, 30))
    wait(24h * 3)
    longer = work_in(school.english, 1, 9, 240)
    school.change(id, longer)
    expect school.nights_of(id) == [60, 60, 60, 30, 30]
    expect school.change(id, Work { ..longer, minutes: 270 }) fails e
      and e.message.starts_with("That would take Artists over the limit.")
    expect school.change(id, Work { ..longer, minutes: 179 }) fails e
      and e.message == "The nights that are set or have gone come to more than the total."
    expect school.change(id, with_nights(longer, [(3, each(0, 59, 61))])) fails e
      and e.message == "Wed, Mar 3 has gone, so its minutes can't be set."
    expect school.change(id, work_in(school.english, 1, 3, 120)) fails e
      and e.message == "That would change the minutes of a night that has gone."

    school.change(id, Work { ..longer, minutes: 180 })
    expect school.nights_of(id) == [60, 60, 60, 0, 0]
    school.change(id, work_in(school.english, 4, 9, 60))
    expect school.first_week()[0] == [0, 0, 0, 30]
  })
}

test "begun work keeps its approval through a rename, but not through a new setting" {
  play(() => {
    school = open_school()
    essay = with_nights(work_in(school.english, 1, 5, 280), [(1, 40), (4, 20)])
    id = school.ask(school.ann, "Essay", essay)
    wait(24h)
    school.approve_first()
    wait(24h)
    school.rename(id, "Long essay")
    expect school.assignment(id).approver == "Coordinator"

    begun = work_in(school.english, 2, 5, 280)
    expect school.change(id, with_nights(begun, [(4, 61)])) fails e
      and e.message.contains("over the limit")
    school.change(id, with_nights(begun, [(4, 60)]))
    expect school.nights_of(id) == [130, 90, 60] and school.assignment(id).approver is none
  })
}

test "a setting outlasts a holiday on its night, and the work can be renamed meanwhile" {
  play(() => {
    school = open_school()
    essay = with_nights(work_in(school.english, 15, 19, 120), [(15, 10), (16, 50)])
    id = school.assign(school.ann, "Essay", essay)
    school.set_term(spring_without(16, 16))
    expect school.nights_of(id) == [10, 55, 55]
    expect school.change(id, Work { ..essay, minutes: 59 }) fails _
    school.change(id, Work { ..essay, minutes: 60 })
    school.change(id, essay)
    school.set_term(spring())
    expect school.nights_of(id) == [10, 50, 30, 30]

    school.set_term(spring_without(17, 18))
    expect school.nights_of(id) == [40, 80]

    // The same goes once one of those nights has gone.
    wait(24h * each(0, 15))
    later = School {
      ..school,
      cora: signed_in("admin"),
      ann: signed_in("Ann"),
      bo: signed_in("Bo"),
    }

    later.rename(id, "Long essay")
    expect later.nights_of(id) == [40, 80] and later.titles() == ["Long essay"]
  })
}

test "a new break moves begun work onto its gone nights, where more time leaves it" {
  play(() => {
    school = open_school()
    id = school.assign(school.ann, "Essay", work_in(school.english, 1, 5, 120))
    wait(24h * 2)
    school.set_term(spring_without(3, 4))
    expect school.nights_of(id) == [60, 60]
    school.change(id, work_in(school.english, 1, 15, 120))
    expect school.nights_of(id) == [60, 60, 0, 0]
  })
}

// saved/ has the compiler check that older rows are read in the same way.
test "work in the shape that it had before set nights has none, and the minutes that it had" {
  play(() => {
    school = open_school()
    for minutes in [102, 283] {
      work = `"start": "2027-03-01", "due": "2027-03-05", "subject_id": "` + school.english
      details = `{"title": "Essay", "work": {` + work + `", "minutes": ` + "{minutes}}}"
      body = `{"reason": "Please", "term_id": "` + school.term_id + `", "details": ` + details + "}"
      expect school.ann.post("/_calls/assignments/add", body).status() == 200
    }

    expect school.assignments()[0].details.work == work_in(school.english, 1, 5, 102)
    expect first_waiting(school).details.work == work_in(school.english, 1, 5, 283)
    expect school.first_week() == [[26, 26, 25, 25], [26, 26, 25, 25]]
  })
}

// ## Through the page

test "a teacher sets a night and clears it, and the warning and the chart follow" with test_tabs {
  play(() => {
    school = open_school()
    tab = school.ann.open_tab("/assignments/new")
    fill_in(tab, "Essay", "English", 1, 5, 200)
    tab.type("Minutes on Tue, Mar 2", "0")
    expect minutes_shown(tab) == "67, 0, 67, 66" and tab.is_visible("Ask for approval")
    expect tab.texts(css(".pile"))[..4] == ["67", "", "67", "66"]
    expect tab.is_visible("The nearest due date that fits is Tue, Mar 9.")

    tab.type("Minutes on Tue, Mar 2", "201")
    expect tab.texts(css(".verdict"))
      == ["The nights that are set or have gone come to more than the total."]
    tab.type("Minutes on Tue, Mar 2", "")
    expect minutes_shown(tab) == "50, 50, 50, 50"

    tab.type("Minutes on Tue, Mar 2", "21")
    expect tab.is_visible("It comes to 4 nights of 21–60 min.")
    tab.click("Put on the calendar")
    expect school.first_week()[0] == [60, 21, 60, 59]
    tab.click("Edit Essay")
    expect settings_shown(tab) == ["", "21", "", ""]
  })
}

test "a setting that isn't a number of minutes stops the form" with test_tabs {
  play(() => {
    school = open_school()
    tab = school.ann.open_tab("/assignments/new")
    fill_in(tab, "Essay", "English", 1, 5, 100)
    tab.type("Minutes on Tue, Mar 2", each("-1", "1.5", "6001"))
    tab.click("Put on the calendar")
    expect school.titles().is_empty() and tab.count(css("#nights .field-error")) == 1
    tab.type("Minutes on Tue, Mar 2", "1")
    tab.click("Put on the calendar")
    expect school.first_week()[0] == [33, 1, 33, 33]
  })
}

test "the picker allows for the settings that a due date would drop, and drops them"
    with test_tabs {
  play(() => {
    school = open_school()
    tab = school.ann.open_tab("/assignments/new")
    fill_in(tab, "Essay", "English", 1, 5, 150)
    tab.type("Minutes on Thu, Mar 4", "70")
    expect tab.texts(css(".month .fits")) == ["4"]

    match each(0, 1, 2) {
      0 => tab.click("Thu, Mar 4: Fits")
      1 => tab.click("Use Thu, Mar 4")
      else => {
        tab.type("Due date", "2027-03-04")
        tab.click("Title")
      }
    }

    expect minutes_shown(tab) == "50, 50, 50"
    tab.type("Due date", "2027-03-05")
    expect settings_shown(tab) == ["", "", "", ""]
  })
}

test "a picked date doesn't bring back a setting that a typed date had left out" with test_tabs {
  play(() => {
    tab = open_school().ann.open_tab("/assignments/new")
    fill_in(tab, "Essay", "English", 1, 5, 150)
    tab.type("Minutes on Thu, Mar 4", "70")
    tab.type("Due date", "2027-03-04")
    tab.reload()  // So its field is never left.
    tab.click("Fri, Mar 5: Fits")
    expect minutes_shown(tab) == "38, 38, 37, 37"
  })
}

test "a date that's still being typed drops a setting only once it's saved" with test_tabs {
  play(() => {
    school = open_school()
    tab = school.ann.open_tab("/assignments/new")
    fill_in(tab, "Essay", "English", 1, 5, 100)
    for day in ["Tue, Mar 2", "Thu, Mar 4"] { tab.type("Minutes on {day}", "10") }
    for due in ["0002-03-04", "2027-03-04"] { tab.type("Due date", due) }
    tab.press_in("Due date", "enter")
    expect school.first_week()[0] == [45, 10, 45, 0]
  })
}

test "gone nights have no field, and work that has them can be renamed or changed" with test_tabs {
  play(() => {
    school = open_school()
    essay = with_nights(work_in(school.english, 1, 5, 280), [(1, 40), (4, 20)])
    id = school.ask(school.ann, "Essay", essay)
    school.approve_first()
    wait(24h * 2)
    tab = school.ann.open_tab("/assignments/{id}/edit")
    expect minutes_shown(tab) == "40, 110, 110, 20" and tab.count(css("#nights input")) == 2
    tab.type("Title", "Long essay")
    tab.click("Put on the calendar")
    expect school.assignment(id).details.work == essay and tab.is_visible("Approved by Coordinator")

    tab.click("Edit Long essay")
    tab.type("Minutes on Thu, Mar 4", "60")
    tab.click("Put on the calendar")
    expect school.nights_of(id) == [40, 110, 70, 60]
      and not tab.is_visible("Approved by Coordinator")
  })
}

test "a term's form warns of minutes that would go on top of set nights" with test_tabs {
  play(() => {
    school = open_school()
    essay = with_nights(work_in(school.english, 15, 19, 120), [(15, 10), (16, 50)])
    id = school.assign(school.ann, "Essay", essay)
    tab = school.cora.open_tab("/setup/terms/{school.term_id}")
    tab.type("From", "2027-03-17")
    tab.type("Through", "2027-03-18")
    expect tab.texts(css(".overloads li"))[0]
      == "Artists (12 students): 1 night over, reaching 80 min on Tue, Mar 16"
    tab.click("Save term")

    ann = school.ann.open_tab("/assignments/{id}/edit")
    expect minutes_shown(ann) == "40, 80"
    ann.type("Title", "Long essay")
    ann.click("Put on the calendar")
    expect school.titles() == ["Long essay"] and school.nights_of(id) == [40, 80]
  })
}

test "a setting on a holiday is shown, so that it can be cleared" with test_tabs {
  play(() => {
    school = open_school()
    essay = with_nights(work_in(school.english, 15, 19, 120), [(15, 10), (16, 50)])
    id = school.assign(school.ann, "Essay", essay)
    school.set_term(spring_without(16, 16))
    tab = school.ann.open_tab("/assignments/{id}/edit")
    expect minutes_shown(tab) == "10, No homework, 55, 55"
    tab.type("Minutes on Tue, Mar 16", "")
    tab.type("Minutes in all", "40")
    tab.click("Put on the calendar")
    expect school.nights_of(id) == [10, 15, 15]
  })
}

test "a colleague reads an assignment night by night" with test_tabs {
  play(() => {
    school = open_school()
    _ = school.assign(school.ann, "Essay", with_nights(work_in(school.english, 1, 5, 200), [
      (2, 21),
    ]))
    tab = school.bo.open_tab("/assignments")
    tab.click("4 nights of 21–60 min")
    expect tab.texts(css("dialog .night-list span"))
      == ["Mon, Mar 1", "Tue, Mar 2", "Wed, Mar 3", "Thu, Mar 4"]
    expect minutes_shown(tab) == "60, 21, 60, 59"
    tab.click("Close")
    tab.click("Calendar")
    expect tab.texts(css(".shares .covered")) == ["60", "21", "60", "59"]
  })
}

test "a request with set nights lists what an approval would save" with test_tabs {
  play(() => {
    school = open_school()
    essay = with_nights(work_in(school.english, 1, 5, 280), [(1, 40), (4, 20)])
    _ = school.ask(school.ann, "Essay", essay)
    is_late = each(false, true)
    if is_late { wait(24h) }
    for tab in [school.ann.open_tab("/assignments"), school.cora.open_tab("/approvals")] {
      expect minutes_shown(tab) == if is_late { "130, 130, 20" } else { "40, 110, 110, 20" }
    }
  })
}
