// A teacher sets some of an assignment's nights. The first scenes call the server directly.
import calls { Seen }
import server/scenarios { wait }
import ../share/term { spring }
import ../share/work { Work, spring_without, with_nights, work_in }
import ./account { signed_in }
import ./main { play }
import ./requests
import ./school { School, first_waiting, open_school }

with scenarios

test "a set night is saved at once if the rest fits, and otherwise needs approval" {
  play(() => {
    school = open_school()
    essay = work_in(school.english, 1, 5, 200)
    expect school.assign(school.ann, "Essay", with_nights(essay, [(2, 0)])) fails e
      and e.message.starts_with("That would take Artists, Scientists over the limit.")
    id = school.assign(school.ann, "Essay", with_nights(essay, [(2, 21)]))
    expect school.nights_of(id) == [60, 21, 60, 59]
    expect school.first_week() == [[60, 21, 60, 59], [60, 21, 60, 59]]

    school.change(id, essay)
    expect school.nights_of(id) == [50, 50, 50, 50]
  })
}

test "settings that can't be kept are refused, with the reason" {
  play(() => {
    school = open_school()
    refusals: List<(Int, List<(Int, Int)>, Text)> = [
      (5, [(2, 201)], "The nights that are set or have gone come to more than the total."),
      (
        5,
        [(1, 40), (2, 40), (3, 40), (4, 40)],
        "Every night is set or has gone, so they have to add up to the total.",
      ),
      (5, [(5, 10)], "Fri, Mar 5 isn't one of this assignment's nights."),
      (5, [(8, 10)], "Mon, Mar 8 isn't one of this assignment's nights."),
      (16, [(10, 10)], "Wed, Mar 10 isn't one of this assignment's nights."),
      (5, [(2, 10), (3, 10), (2, 10)], "Tue, Mar 2 is set twice."),
    ]

    for (due, settings, message) in refusals {
      work = with_nights(work_in(school.english, 1, due, 200), settings)
      expect school.ask(school.ann, "Essay", work) fails e and e.message == message
    }
  })
}

test "a new date drops the settings outside it, and their order doesn't matter" {
  play(() => {
    school = open_school()
    essay = with_nights(work_in(school.english, 1, 5, 100), [(4, 5), (1, 7), (2, 45)])
    id = school.assign(school.ann, "Essay", essay)
    school.change(id, Work { ..work_in(school.english, 2, 4, 100), set_nights: essay.set_nights })
    expect school.assignment(id).details.work
      == with_nights(work_in(school.english, 2, 4, 100), [(2, 45)])
  })
}

test "an approval covers the set nights" {
  play(() => {
    school = open_school()
    essay = work_in(school.english, 1, 5, 280)
    id = school.ask(school.ann, "Essay", with_nights(essay, [(1, 100), (4, 20)]))
    school.cora.send(Server.requests.approve(Seen.of(first_waiting(school))))
    school.change(id, with_nights(essay, [(4, 20), (1, 100)]))
    expect school.assignment(id).approver == "Coordinator"

    expect school.change(id, with_nights(essay, [(1, 101), (4, 20)])) fails _
    school.change(id, with_nights(essay, [(1, 100), (4, 21)]))
    expect school.nights_of(id) == [100, 80, 79, 21] and school.assignment(id).approver is none
  })
}

test "a late request drops its settings for gone nights, and waits in vain if the rest fall short" {
  play(() => {
    school = open_school()
    essay = with_nights(work_in(school.english, 1, 5, 280), [(1, 40), (4, 20)])
    id = school.ask(school.ann, "Essay", essay)
    today = each(2, 4)
    wait(24h * (today - 1))
    approval = Server.requests.approve(Seen.of(first_waiting(school)))
    if today == 2 {
      school.cora.send(approval)
      expect school.assignment(id).details.work
        == with_nights(work_in(school.english, 2, 5, 280), [(4, 20)])
      expect school.nights_of(id) == [130, 130, 20]
    } else {
      expect school.cora.send(approval) fails e and e.message.starts_with("Every night is set")
      expect school.ann.send(Server.requests.counts()).unapprovable == 1
    }
  })
}

test "begun work keeps the minutes of its gone nights, whatever else changes" {
  play(() => {
    school = open_school()
    id = school.assign(school.ann, "Essay", work_in(school.english, 1, 5, 240))
    _ = school.assign(school.bo, "Sketch", work_in(school.art, 8, 9, 30))
    wait(24h * 3)
    longer = work_in(school.english, 1, 9, 240)
    school.change(id, longer)
    expect school.nights_of(id) == [60, 60, 60, 30, 30]
    expect school.change(id, Work { ..longer, minutes: 270 }) fails e
      and e.message.starts_with("That would take Artists over the limit.")
    expect school.change(id, Work { ..longer, minutes: 179 }) fails e
      and e.message == "The nights that are set or have gone come to more than the total."
    expect school.change(id, with_nights(longer, [(3, each(0, 59, 61))])) fails e
      and e.message == "Wed, Mar 3 has gone, so its minutes can't be set."
    expect school.change(id, work_in(school.english, 1, 3, 120)) fails e
      and e.message == "That would change the minutes of a night that has gone."

    school.change(id, Work { ..longer, minutes: 180 })
    expect school.nights_of(id) == [60, 60, 60, 0, 0]
    school.change(id, work_in(school.english, 4, 9, 60))
    expect school.first_week()[0] == [0, 0, 0, 30]
  })
}

test "begun work keeps its approval through a rename, but not through a new setting" {
  play(() => {
    school = open_school()
    essay = with_nights(work_in(school.english, 1, 5, 280), [(1, 40), (4, 20)])
    id = school.ask(school.ann, "Essay", essay)
    wait(24h)
    school.cora.send(Server.requests.approve(Seen.of(first_waiting(school))))
    wait(24h)
    school.rename(id, "Long essay")
    expect school.assignment(id).approver == "Coordinator"

    begun = work_in(school.english, 2, 5, 280)
    expect school.change(id, with_nights(begun, [(4, 61)])) fails e
      and e.message.contains("over the limit")
    school.change(id, with_nights(begun, [(4, 60)]))
    expect school.nights_of(id) == [130, 90, 60] and school.assignment(id).approver is none
  })
}

test "a setting outlasts a holiday on its night, and the work can be renamed meanwhile" {
  play(() => {
    school = open_school()
    essay = with_nights(work_in(school.english, 15, 19, 120), [(15, 10), (16, 50)])
    id = school.assign(school.ann, "Essay", essay)
    school.set_term(spring_without(16, 16))
    expect school.nights_of(id) == [10, 55, 55]
    expect school.change(id, Work { ..essay, minutes: 59 }) fails _
    school.change(id, Work { ..essay, minutes: 60 })
    school.change(id, essay)
    school.set_term(spring())
    expect school.nights_of(id) == [10, 50, 30, 30]

    school.set_term(spring_without(17, 18))
    expect school.nights_of(id) == [40, 80]

    // The same goes once one of those nights has gone.
    wait(24h * each(0, 15))
    later = School {
      ..school,
      cora: signed_in("admin"),
      ann: signed_in("Ann"),
      bo: signed_in("Bo"),
    }

    later.rename(id, "Long essay")
    expect later.nights_of(id) == [40, 80] and later.titles() == ["Long essay"]
  })
}
