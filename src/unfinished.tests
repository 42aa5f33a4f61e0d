// An unfinished edit is taken up again on a later day.
import test_tabs { BrowserTab, css }
import server/scenarios { wait }
import ../share/term { march }
import ../share/work { minutes_of }
import ./main { play }
import ./school { ask_for_essay, first_waiting, open_school }

with scenarios

fn spread_shown(tab: BrowserTab) -> List<Text> { tab.texts(css("#nights b")) }

test "a new due date and set nights outlast the night, and the start moves" with test_tabs {
  (today, nights) = each((2, [78, 25, 100, 77][..]), (4, [100, 180][..]))
  play(() => {
    school = open_school()
    address = "/assignments/{ask_for_essay(school).0}/edit"
    monday = school.ann.open_tab(address)
    monday.type("Due date", "2027-03-09")
    monday.type("Minutes on Wed, Mar 3", "25")
    monday.type("Minutes on Thu, Mar 4", "100")
    monday.close()
    wait(24h * (today - 1))

    tab = school.ann.open_tab(address)
    expect tab.value("Start date") == "{march(today)}" and tab.value("Due date") == "2027-03-09"
    expect spread_shown(tab) == nights.map(minutes => "{minutes} min")
    tab.click("Ask for approval")
    asked = first_waiting(school).details.work
    expect (asked.start, asked.due) == (march(today), march(9)) and minutes_of(asked) == nights
  })
}

test "a set night that isn't put back is listed with its date and minutes" with test_tabs {
  play(() => {
    school = open_school()
    address = "/assignments/{ask_for_essay(school).0}/edit"
    school.ann.open_tab(address).type("Minutes on Wed, Mar 3", "25")
    expect school.ann.open_tab(address).has_text(css(".draft"), "Wed, Mar 3 Set to 25 min")
  })
}
