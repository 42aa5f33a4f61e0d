// A request is answered on a later day than it was made.
import calls { Seen }
import test_tabs { css }
import server/scenarios { wait }
import ../share/plan { Details }
import ../share/term { march, spring }
import ../share/words
import ../share/work { SetNight, minutes_of, with_nights, work_in }
import ./account { signed_in }
import ./in_editor { fill_in }
import ./main { play }
import ./requests
import ./school { School, ask_for_essay, first_waiting, open_school }

with scenarios

test "an evening's request is approved the next morning, and starts then" with test_tabs {
  play(() => {
    school = open_school()
    (_, essay) = ask_for_essay(school)
    wait(24h)

    (ann, cora) = (school.ann.open_tab("/assignments"), school.cora.open_tab("/approvals"))
    for tab in [ann, cora] {
      expect tab.is_visible("Waiting")
      expect tab.is_visible("Asked for: 280 min from Mon, Mar 1, due Fri, Mar 5")
      expect tab.is_visible("That start has passed, so it would now start on Tue, Mar 2.")
      expect tab.texts(css(".overloads li")) == [
        "Artists (12 students): 3 nights over, reaching 94 min on Tue, Mar 2",
        "Scientists (20 students): 3 nights over, reaching 94 min on Tue, Mar 2",
      ]
      expect tab.texts(css(".pile")).join(",") == ",94,93,93,,,,94,93,93,,"
    }

    cora.click("Approve Essay")
    expect school.first_week() == [[0, 94, 93, 93], [0, 94, 93, 93]]
    expect school.assignments().map(it => it.details)
      == [Details { ..essay, work: work_in(school.english, 2, 5, 280) }]
  })
}

test "an approval is stale once the start has moved again, and a request runs out of nights"
    with test_tabs {
  play(() => {
    school = open_school()
    _ = ask_for_essay(school)
    wait(24h)
    stale = Seen.of(first_waiting(school))
    wait(24h)
    expect school.cora.send(Server.requests.approve(stale)) fails e
      and e.code == "changed_elsewhere"
    cora = school.cora.open_tab("/approvals")
    expect cora.texts(css(".pile.over")) == ["140", "140", "140", "140"]
    cora.close()

    wait(24h)
    ann = school.ann.open_tab("/")
    expect ann.count(css("nav .badge")) == 0
    ann.close()

    wait(24h)
    problem = "There's no school night left before it's due."
    expect school.approve_first() fails e and e.message == problem
    expect school.cora.open_tab("/approvals").is_disabled("Approve Essay")
    expect school.bo.open_tab("/").count(css("nav .badge")) == 0
    later = school.ann.open_tab("/assignments")
    expect later.texts(css("nav .badge")) == ["1"] and later.is_visible(problem)
    expect school.titles().is_empty()
  })
}

// Ann's reading starts on March 1. On March 2 she asks to make it due on March 9, which with Bo's
// sketch gives Artists too much on March 8.
fn ask_for_more_time(school: School, due: Int, minutes: Int) -> Text {
  id = school.assign(school.ann, "Reading", work_in(school.english, 1, due, minutes))
  _ = school.assign(school.bo, "Sketch", work_in(school.art, 8, 9, 60))
  wait(24h)
  school.ask_to_change(id, work_in(school.english, 1, 9, minutes))
  id
}

test "more time for begun work keeps its start, and the nights that go while it waits" {
  play(() => {
    school = open_school()
    id = ask_for_more_time(school, due: 5, minutes: 200)
    expect minutes_of(first_waiting(school).details.work) == [50, 38, 38, 37, 37]
    stale = Seen.of(first_waiting(school))
    wait(24h)
    expect school.cora.send(Server.requests.approve(stale)) fails e
      and e.code == "changed_elsewhere"

    request = first_waiting(school)
    expect request.overloads.map(it => (it.group, it.nights[0].night, it.nights[0].minutes))
      == [("Artists", march(8), 93)]
    school.approve_first()
    expect school.assignment(id).details.work.start == march(1)
    expect school.nights_of(id) == [50, 50, 34, 33, 33]
  })
}

test "more time for begun work can be approved after a night that it would gain has gone" {
  play(() => {
    school = open_school()
    id = ask_for_more_time(school, due: 3, minutes: 100)
    wait(24h * each(1, 2))
    school.approve_first()
    expect school.nights_of(id) == [50, 50, 0, 0, 0]
  })
}

test "a late approval of another start begins the work afresh, without the nights that were done" {
  play(() => {
    school = open_school()
    (placed, wanted) = (work_in(school.english, 2, 9, 200), work_in(school.english, 1, 9, 350))
    id = school.assign_then_ask("Essay", placed, wanted)
    wait(24h * 3)
    school.approve_first()
    expect school.assignment(id).details.work.start == march(4)
    expect school.nights_of(id) == [175, 175]
    expect school.first_week() == [[0, 0, 0, 175], [0, 0, 0, 175]]
  })
}

test "the editor says when a late approval would move the start" with test_tabs {
  play(() => {
    school = open_school()
    tab = school.ann.open_tab("/assignments/new")
    fill_in(tab, "Essay", "English", 1, 5, 280)
    expect tab.texts(css("#late-approval")) == [
      "If it's approved after Mon, Mar 1, it will start on the day of the approval, "
        + "with the same due date and total. "
        + "It can't be approved after Thu, Mar 4, which is its last school night.",
    ]

    fill_in(tab, "Essay", "English", 4, 8, 280)
    expect tab.texts(css("#late-approval"))
      == ["It can't be approved after Thu, Mar 4, which is its last school night."]
    tab.type("Minutes in all", "60")
    expect not tab.is_visible(css("#late-approval"))
  })
}

test "the editor gives the last day for an approval" with test_tabs {
  (start, due, last) = each((8, 15, "Tue, Mar 9"), (1, 8, "Thu, Mar 4"), (1, 5, "Thu, Mar 4"))
  play(() => {
    tab = open_school().ann.open_tab("/assignments/new")
    fill_in(tab, "Essay", "English", start, due, 280)
    expect tab.texts(css("#late-approval")) == [
      "If it's approved after Mon, Mar {start}, it will start on the day of the approval, "
        + "with the same due date and total. "
        + "It can't be approved after {last}, which is its last school night.",
    ]
  })
}

test "the editor says that begun work keeps the nights that go while its request waits"
    with test_tabs {
  play(() => {
    school = open_school()
    _ = ask_for_more_time(school, due: each(3, 5), minutes: 100)
    tab = school.ann.open_tab("/assignments")
    tab.click("Change Reading")
    expect tab.value("Start date") == "2027-03-01"
    expect tab.texts(css("#late-approval")) == [
      "Nights that go before it's approved keep the minutes that are on the calendar. "
        + "It can't be approved after Mon, Mar 8, which is its last school night.",
    ]
  })
}

test "the editor gives the last day on which a request's set nights would still add up"
    with test_tabs {
  play(() => {
    school = open_school()
    essay = with_nights(work_in(school.english, 1, 5, 280), [(1, 40), (4, 20)])
    tab = school.ann.open_tab("/assignments/{school.ask(school.ann, "Essay", essay)}/edit")
    expect tab.texts(css("#late-approval")) == [
      "If it's approved after Mon, Mar 1, it will start on the day of the approval, "
        + "with the same due date and total. Settings for nights that have gone are dropped. "
        + "It can't be approved after Wed, Mar 3, as its minutes wouldn't add up.",
    ]
  })
}

test "the editor gives the days before the last on which a request's minutes wouldn't add up"
    with test_tabs {
  play(() => {
    school = open_school()
    wanted = with_nights(work_in(school.english, 1, 5, 100), [(3, 70)])
    id = school.assign_then_ask("Essay", work_in(school.english, 1, 2, 60), wanted)
    tab = school.ann.open_tab("/assignments/{id}/edit")
    expect tab.has_text(css("#late-approval"), "wouldn't add up for an approval on Mar 2 – Mar 3.")
    tab.close()

    var unapprovable = List<Int>()
    for _ in 1..=5 {
      unapprovable.push(school.ann.send(Server.requests.counts()).unapprovable)
      wait(24h)
    }

    expect unapprovable == [0, 1, 1, 0, 1]
  })
}

test "whatever is asked for, the editor gives the last day on which the server would approve it"
    with test_tabs {
  set_time_limit(5m)
  (is_on_calendar, has_set_night) = (each(false, true), each(false, true))
  play(() => {
    school = open_school()
    (tab, nights) = (school.ann.open_tab("/"), spring().nights())
    var notes = Map<Text, Text>()
    for (start, due) in [(1, 2), (1, 5), (1, 8), (2, 9), (4, 15), (5, 9), (8, 15), (8, 16)] {
      var work = work_in(school.english, start, due, 900)
      if has_set_night and work.night_count(nights) > 1 {
        work.set_nights = [SetNight { night: work.last_night(nights) else never, minutes: 100 }]
      }

      id = if is_on_calendar {
        school.assign_then_ask("Essay", work_in(school.english, start, due, 1), work)
      } else {
        school.ask(school.ann, "Essay", work)
      }

      tab.visit("/assignments/{id}/edit")
      notes[id] = tab.texts(css("#late-approval")).join("")
    }

    tab.close()
    var last_days = Map<Text, Text>()
    for today in 1..=16 {
      for request in signed_in("Ann").send(Server.requests.mine()) {
        if request.problem is none { last_days[request.id] = words.day(march(today)) }
      }

      wait(24h)
    }

    for id, note in notes {
      expect last_days.get(id) is some(day) and note.contains("can't be approved after {day},")
    }
  })
}

test "a request whose start has moved is opened with its new start, so it can be renamed"
    with test_tabs {
  play(() => {
    school = open_school()
    (id, _) = ask_for_essay(school)
    wait(24h)
    tab = school.ann.open_tab("/assignments/{id}/edit")
    tab.type("Title", "Long essay")
    if each(false, true) { tab.reload() }
    tab.click("Ask for approval")
    expect first_waiting(school).details
      == Details { title: "Long essay", work: work_in(school.english, 2, 5, 280) }
  })
}
