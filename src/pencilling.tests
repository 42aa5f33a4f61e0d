// The editor and the cards in Approvals list the requests that are waiting for the same nights.
import calls { Seen }
import test_tabs { BrowserTab, css }
import server/scenarios { becomes_true, wait }
import ../share/work { with_nights, work_in }
import ./in_editor { enter_essay, fill_in }
import ./main { play }
import ./requests
import ./school { School, ask_for_essay, first_waiting, open_school }

with scenarios

const heading = "Also waiting for these nights"

// Bo asks for 70 minutes of Art on each of March 3, 4 and 8.
fn ask_for_mural(school: School) {
  _ = school.ask(school.bo, "Mural", work_in(school.art, 3, 9, 210))
}

fn lines(tab: BrowserTab) -> List<Text> { tab.texts(css(".also-waiting li")) }

// `card` counts from 1.
fn on_card(tab: BrowserTab, card: Int, part: Str) -> List<Text> {
  tab.texts(css("article:nth-of-type({card}) {part}"))
}

test "two requests for the same nights list each other, and neither warning counts the other"
    with test_tabs {
  play(() => {
    school = open_school()
    _ = ask_for_essay(school)
    ask_for_mural(school)
    cora = school.cora.open_tab("/approvals")
    expect cora.texts(css("article h3")) == ["Essay", "Mural"]
    expect cora.texts(css(".also-waiting h4")) == [heading, heading]
    expect on_card(cora, 1, ".also-waiting li") == ["Bo's “Mural” (140 min)"]
    expect on_card(cora, 2, ".also-waiting li") == ["Ann's “Essay” (140 min)"]
    expect cora.texts(css(".overloads li")) == [
      "Artists (12 students): 4 nights over, reaching 70 min on Mon, Mar 1",
      "Scientists (20 students): 4 nights over, reaching 70 min on Mon, Mar 1",
      "Artists (12 students): 3 nights over, reaching 70 min on Wed, Mar 3",
    ]
    expect cora.texts(css(".pile.over")).join(",") == "70,70,70,70,70,70,70,70,70,70,70"
  })
}

type Ending = approved | declined | withdrawn

test "a request isn't listed as also waiting once it's approved, declined or withdrawn"
    with test_tabs {
  ending = each(Ending.approved, :declined, :withdrawn)
  play(() => {
    school = open_school()
    (id, essay) = ask_for_essay(school)
    ask_for_mural(school)
    cora = school.cora.open_tab("/approvals")
    match ending {
      :approved => cora.click("Approve Essay")
      :declined => school.decline_first("No")
      :withdrawn => school.ann.send(Server.requests.withdraw(id, Seen.of(essay)))
    }

    wait(5s)
    expect cora.texts(css("article h3")) == ["Mural"] and not cora.is_visible(heading)
    expect cora.texts(css(".overloads li")) == [
      if ending is :approved {
        "Artists (12 students): 3 nights over, reaching 140 min on Wed, Mar 3 "
          + "Also that night: Ann's “Essay” (70 min)"
      } else {
        "Artists (12 students): 3 nights over, reaching 70 min on Wed, Mar 3"
      },
    ]
  })
}

test "requests are only listed beside work for the same students, and hold none of it up"
    with test_tabs {
  play(() => {
    school = open_school()
    ask_for_mural(school)
    _ = school.ask(school.bo, "Lab", work_in(school.biology, 1, 5, 280))
    cora = school.cora.open_tab("/approvals")
    expect cora.count(css("article")) == 2 and not cora.is_visible(heading)

    cora.visit("/assignments/new")
    fill_in(cora, "Quiz", "English", 4, 9, 40)
    expect lines(cora) == ["Bo's “Lab” (70 min)", "Bo's “Mural” (140 min)"]
    expect cora.is_visible("This needs no approval.")
    cora.click("Put on the calendar")
    expect school.titles() == ["Quiz"]
  })
}

test "the editor's list follows the form, and leaves out the assignment's own request"
    with test_tabs {
  play(() => {
    school = open_school()
    (id, _) = ask_for_essay(school)
    ann = school.ann.open_tab("/assignments/new")
    fill_in(ann, "", "English", 3, 9, 60)
    expect lines(ann) == ["Ann's “Essay” (140 min)"] and ann.is_visible("This needs no approval.")
    ann.type("Minutes on Thu, Mar 4", "0")
    expect lines(ann) == ["Ann's “Essay” (70 min)"]
    ann.type("Minutes in all", "600")
    expect lines(ann) == ["Ann's “Essay” (70 min)"] and ann.is_visible("Ask for approval")

    // Neither too many set minutes nor a due date on a Saturday is allowed.
    ann.type("Minutes on Thu, Mar 4", "601")
    expect not ann.is_visible(heading)
    ann.type("Minutes on Thu, Mar 4", "0")
    ann.type("Due date", "2027-03-06")
    expect not ann.is_visible(heading)

    fill_in(ann, "", "English", 8, 9, 60)
    expect ann.is_visible("This needs no approval.") and not ann.is_visible(heading)
    ann.click("Cancel")
    ann.visit("/assignments/{id}/edit")
    expect ann.is_visible("Ask for approval") and not ann.is_visible(heading)
  })
}

test "a late request is counted from today, on its own card and on the others" with test_tabs {
  play(() => {
    school = open_school()
    _ = ask_for_essay(school)
    ask_for_mural(school)
    _ = school.ask(school.ann, "Poem", work_in(school.english, 8, 9, 61))
    wait(24h * 2)
    cora = school.cora.open_tab("/approvals")
    expect on_card(cora, 1, ".also-waiting li") == ["Bo's “Mural” (140 min)"]
    expect on_card(cora, 2, ".also-waiting li")
      == ["Ann's “Essay” (280 min)", "Ann's “Poem” (61 min)"]
  })
}

test "a request that can't be approved isn't listed, and has no list" with test_tabs {
  play(() => {
    school = open_school()
    _ = school.ask(school.ann, "Essay", with_nights(work_in(school.english, 1, 5, 280), [(4, 20)]))
    ask_for_mural(school)
    wait(24h * 3)
    cora = school.cora.open_tab("/approvals")
    expect cora.is_disabled("Approve Essay") and not cora.is_disabled("Approve Mural")
    expect not cora.is_visible(heading)
  })
}

test "a change to work on the calendar is listed in full, as an approval would save it"
    with test_tabs {
  play(() => {
    school = open_school()
    (placed, raised) = (work_in(school.english, 1, 5, 200), work_in(school.english, 1, 5, 280))
    id = school.assign_then_ask("Essay", placed, raised)
    ask_for_mural(school)
    cora = school.cora.open_tab("/approvals")
    expect on_card(cora, 2, ".also-waiting li") == ["Ann's “Essay” (140 min)"]
    expect on_card(cora, 2, ".overloads li") == [
      "Artists (12 students): 3 nights over, reaching 120 min on Wed, Mar 3 "
        + "Also that night: Ann's “Essay” (50 min)",
    ]
    cora.close()

    // March 1 keeps the 50 that's on the calendar.
    wait(24h)
    later = school.cora.open_tab("/approvals")
    expect on_card(later, 2, ".also-waiting li") == ["Ann's “Essay” (153 min)"]
    later.click("Approve Essay")
    expect school.nights_of(id) == [50, 77, 77, 76]
  })
}

test "an open editor keeps up as requests come and go, and a teacher's has no colleague's"
    with test_tabs {
  play(() => {
    school = open_school()
    (ann, cora) =
      (school.ann.open_tab("/assignments/new"), school.cora.open_tab("/assignments/new"))
    for tab in [ann, cora] { fill_in(tab, "Quiz", "English", 3, 9, 60) }
    ask_for_mural(school)
    wait(5s)
    expect lines(cora) == ["Bo's “Mural” (210 min)"] and not ann.is_visible(heading)

    (id, essay) = ask_for_essay(school)
    wait(5s)
    expect lines(cora) == ["Ann's “Essay” (140 min)", "Bo's “Mural” (210 min)"]
    expect lines(ann) == ["Ann's “Essay” (140 min)"]

    school.ann.send(Server.requests.withdraw(id, Seen.of(essay)))
    wait(5s)
    expect lines(cora) == ["Bo's “Mural” (210 min)"] and not ann.is_visible(heading)
  })
}

test "the requests that are also waiting go by the start that was asked for, and then by title"
    with test_tabs {
  play(() => {
    school = open_school()
    for (title, start) in [("Zoo", 2), ("ants", 2), ("Bees", 2), ("Acorns", 3), ("Yaks", 1)] {
      _ = school.ask(school.ann, title, work_in(school.biology, start, 5, 300))
    }

    // They would all start today.
    wait(24h * 2)
    ann = school.ann.open_tab("/assignments/new")
    fill_in(ann, "Quiz", "English", 3, 4, 10)
    titles: [Str] = ["Yaks", "ants", "Bees", "Zoo", "Acorns"]
    expect lines(ann) == titles.map(title => "Ann's “{title}” (150 min)")

    // A teacher's own cards have a warning once their start has moved, but no list.
    ann.click("Cancel")
    expect ann.count(css("article .overloads")) == 4 and not ann.is_visible(heading)
  })
}

test "a card lists requests from other pages, and one that arrives doesn't stop an approval"
    with test_tabs {
  play(() => {
    school = open_school()
    _ = ask_for_essay(school)
    seen = Seen.of(first_waiting(school))
    for _ in 0..11 { ask_for_mural(school) }
    cora = school.cora.open_tab("/approvals")
    expect cora.count(css("article")) == 10 and on_card(cora, 1, ".also-waiting li").size == 11
    school.cora.send(Server.requests.approve(seen))
    expect school.titles() == ["Essay"]
  })
}

// The warning, the suggested dates, the days that fit and the chart.
fn advice(tab: BrowserTab) -> List<Text> {
  tab.texts(css(".verdict")) + tab.texts(css(".month .fits")) + tab.texts(css(".pile"))
}

test "a pencilled request changes no warning, suggested date, chart or fit" with test_tabs {
  play(() => {
    school = open_school()
    (ann, _) = enter_essay(school)
    before = advice(ann)
    _ = school.ask(school.ann, "Epic", work_in(school.english, 1, 26, 1400))
    expect becomes_true(5s, () => lines(ann) == ["Ann's “Epic” (400 min)"])
    expect advice(ann) == before and ann.is_visible("Use Mar 15 – Mar 19")

    wait(1s)
    ann.click("Fit around other work")
    expect lines(ann) == ["Ann's “Epic” (300 min)"]
    ann.click("Put on the calendar")
    expect school.first_week() == [[56, 60, 40, 55], [56, 0, 60, 55]]
  })
}
