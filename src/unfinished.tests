// An unfinished edit is taken up again on a later day.
import calls { Seen }
import random
import test_tabs { BrowserTab, css }
import server/scenarios { wait }
import ../share/plan { Details }
import ../share/term { march }
import ../share/words
import ../share/work { minutes_of, with_nights, work_in }
import ./assignments
import ./drawn { Seed }
import ./in_editor { minutes_shown, press_save, reason_field }
import ./main { play }
import ./requests
import ./school { ask_for_essay, first_waiting, open_school }

with scenarios

test "a new due date and set nights outlast the night, and the start moves" with test_tabs {
  (today, nights) = each((2, [78, 25, 100, 77][..]), (4, [100, 180][..]))
  play(() => {
    school = open_school()
    address = "/assignments/{ask_for_essay(school).0}/edit"
    monday = school.ann.open_tab(address)
    monday.type("Due date", "2027-03-09")
    monday.type("Minutes on Wed, Mar 3", "25")
    monday.type("Minutes on Thu, Mar 4", "100")
    monday.close()
    wait(24h * (today - 1))

    tab = school.ann.open_tab(address)
    expect tab.value("Start date") == "{march(today)}" and tab.value("Due date") == "2027-03-09"
    expect minutes_shown(tab) == nights.map(minutes => "{minutes}").join(", ")
    tab.click("Ask for approval")
    asked = first_waiting(school).details.work
    expect (asked.start, asked.due) == (march(today), march(9)) and minutes_of(asked) == nights
  })
}

test "a set night that isn't put back is listed with its date and minutes" with test_tabs {
  play(() => {
    school = open_school()
    address = "/assignments/{ask_for_essay(school).0}/edit"
    school.ann.open_tab(address).type("Minutes on Wed, Mar 3", "25")
    expect school.ann.open_tab(address).texts(css(".draft dl")) == ["Wed, Mar 3 Set to 25 min"]
  })
}

test "the reason of an edit whose request has gone can be read, until it's discarded"
    with test_tabs {
  play(() => {
    school = open_school()
    (id, essay) = ask_for_essay(school)
    tab = school.ann.open_tab("/assignments/{id}/edit")
    tab.type(reason_field, "Because the")
    school.ann.send(Server.requests.withdraw(id, Seen.of(essay)))
    wait(1m)
    if each(false, true) { tab.reload() }
    expect tab.is_visible("The reason that you typed with it: “Because the”")
    tab.click("Discard")
    expect tab.count(css(".listed-reason")) == 0
  })
}

// ## Drawn edits that take several days

type Step =
  | retitle
  | add_minutes
  | type_start
  | pick_due
  | set_night
  | give_reason
  | fail_to_save
  | sleep

// What becomes of the request on another device, after which the form can't have the edit back.
type Ending = withdrawn | night_cleared

const fields = ["Title", "Minutes in all", "Start date", "Due date", reason_field]

test "an edit's entries come back each day, and can be read once they can't" (seed: Seed)
    with test_tabs {
  set_time_limit(5m)
  play(() => {
    var rng = random.new(seed)
    (has_begun, ending) = (rng.chance(0.3), rng.choice(Ending.all) else never)
    steps = List.filled_by(8, _ => rng.choice(Step.all) else never)
    school = open_school()
    work = with_nights(work_in(school.english, 1, 17, 900), [(1, 10), (8, 20)])
    (essay, light) = (Details { title: "Essay", work }, work_in(school.english, 1, 17, 80))
    id = if has_begun {
      school.assign_then_ask("Essay", light, work)
    } else {
      school.ask(school.ann, "Essay", work)
    }

    address = "/assignments/{id}/edit"
    var tab = school.ann.open_tab(address), today = 1
    var entered = Map<Text, Text>(), settings = Map<Int, Text>()
    tab.type("Minutes on Mon, Mar 8", "21")
    for n, step in steps + [:sleep] {
      match step {
        :retitle => enter(tab, edit entered, "Title", "Essay {n}")
        :add_minutes => enter(tab, edit entered, "Minutes in all", "{901 + n}")
        :type_start => {
          day = rng.between(1, 3)
          enter(tab, edit entered, "Start date", "{march(day)}")
          if day == (if has_begun { 1 } else { today }) { _ = entered.swap_remove("Start date") }
        }
        :pick_due => if tab.count(css(".month button[aria-label*='Mar 16:']")) > 0 {
          tab.click(css(".month button[aria-label*='Mar 16:']"))
          entered["Due date"] = "2027-03-16"
        }
        :set_night => if today <= 4 {
          day = rng.between(max(3, today), 4)
          settings[day] = "{30 + n}"
          tab.type("Minutes on {words.day(march(day))}", "{30 + n}")
        }
        :give_reason => if tab.is_visible(reason_field) {
          enter(tab, edit entered, reason_field, "Reason {n}")
        }
        :fail_to_save => {
          title = tab.value("Title")
          tab.type("Title", "x".repeat(81))
          press_save(tab)
          tab.type("Title", title)
        }
        :sleep => {
          tab.close()
          wait(24h)
          today += 1
          tab = school.ann.open_tab(address)

          // What she hasn't changed is as it is on a device with no unfinished edit.
          fresh = school.ann.open_tab(address, browser: "phone")
          for field in fields {
            if field == reason_field and not tab.is_visible(field) { continue }
            expect tab.value(field) == (entered.get(field) else fresh.value(field))
          }

          fresh.close()
          settings.retain((day, _) => day >= today)
          for day, minutes in settings {
            expect tab.value("Minutes on {words.day(march(day))}") == minutes
          }

          expect tab.value("Minutes on Mon, Mar 8") == "21"
        }
      }
    }

    tab.close()
    match ending {
      :withdrawn if has_begun =>
        school.cora.send(Server.assignments.remove(id, Seen.of(school.assignment(id).details)))
      :withdrawn => school.ann.send(Server.requests.withdraw(id, Seen.of(essay)))
      :night_cleared => {
        phone = school.ann.open_tab(address, browser: "phone")
        phone.type("Minutes on Mon, Mar 8", "")
        phone.click("Ask for approval")
      }
    }

    listed = school.ann.open_tab(address).texts(css("main")).join(" ")

    // A list has only what differs from the request.
    entered.retain((_, text) => text != "{work.start}")
    for _, text in entered { expect listed.contains(text) }
    settings[8] = "21"
    for day, minutes in settings {
      expect listed.contains("{words.day(march(day))} Set to {minutes} min")
    }
  })
}

fn enter(tab: BrowserTab, edit entered: Map<Text, Text>, field: Str, text: Str) {
  tab.type(field, text)
  entered[field] = text
}
