// What someone has entered in a form stays there until they save it or cancel.
import test_tabs { BrowserTab, css }
import server/scenarios { wait }
import ../share/term { march }
import ../share/work { work_in }
import ./in_editor { fill_in, reason_field }
import ./main { play }
import ./school { open_school }

with scenarios

test "a teacher's reason is still there after they retype the minutes" with test_tabs {
  play(() => {
    tab = open_school().ann.open_tab("/assignments/new")
    fill_in(tab, "Poems", "English", 2, 3, 90)
    tab.type(reason_field, "The poet visits.")
    for typed in ["8", "80"] { tab.type("Minutes in all", typed) }
    expect tab.value(reason_field) == "The poet visits."
  })
}

test "a reason that's too long is refused, and stays to be shortened" with test_tabs {
  play(() => {
    tab = open_school().ann.open_tab("/assignments/new")
    fill_in(tab, "Poems", "English", 2, 3, 90)
    tab.type(reason_field, "x".repeat(501))
    tab.click("Ask for approval")
    expect tab.texts(css(".field-error")) == ["Give a reason, in up to 500 characters."]
    expect tab.value(reason_field).size == 501
  })
}

test "a reason that's out of sight doesn't ask for an overload that the teacher hasn't seen"
    with test_tabs {
  play(() => {
    school = open_school()
    tab = school.ann.open_tab("/assignments/new")
    fill_in(tab, "Poems", "English", 2, 3, 90)
    tab.type(reason_field, "The poet visits.")
    tab.type("Minutes in all", "40")
    tab.set_network(:late_request(2s))
    tab.click("Put on the calendar")
    _ = school.assign(school.bo, "Sketch", work_in(school.art, 2, 3, 40))
    wait(10s)
    expect tab.screen().contains("That would take Artists over the limit.")
  })
}

type Detour = reload | look_at_calendar

fn take_detour(tab: BrowserTab, detour: Detour) {
  match detour {
    :reload => tab.reload()
    :look_at_calendar => {
      tab.click("Calendar")
      tab.back()
    }
  }
}

test "an assignment whose date was picked outlasts a detour" with test_tabs {
  play(() => {
    tab = open_school().ann.open_tab("/assignments/new")
    fill_in(tab, "Poems", "English", 2, 3, 90)
    tab.click(each("Thu, Mar 4: Fits", "Use Thu, Mar 4"))
    take_detour(tab, each(:reload, :look_at_calendar))
    expect tab.value("Title") == "Poems" and tab.value("Due date") == "2027-03-04"
  })
}

test "set nights and a reason outlast a detour, until they're saved or canceled" with test_tabs {
  set_time_limit(2m)
  play(() => {
    school = open_school()
    _ = school.assign(school.ann, "Essay", work_in(school.english, 1, 5, 40))
    (tab, opener) = (school.ann.open_tab("/assignments"), each("New assignment", "Edit Essay"))
    tab.click(opener)
    fill_in(tab, "Poems", "English", 2, 4, 100)
    tab.type("Minutes on Tue, Mar 2", "90")
    tab.type(reason_field, "The poet visits.")
    take_detour(tab, each(:reload, :look_at_calendar))
    expect tab.value("Minutes on Tue, Mar 2") == "90"
      and tab.value(reason_field) == "The poet visits."
    expect not tab.screen().contains("You had typed")

    ending = each("Ask for approval", "Cancel")
    tab.click(ending)
    expect tab.is_visible("“The poet visits.”") == (ending == "Ask for approval")
    tab.click(opener)
    is_asked = opener == "Edit Essay" and ending == "Ask for approval"
    expect (tab.value("Title") == "Poems") == is_asked
    fill_in(tab, "Poems", "English", 2, 4, 900)
    expect tab.value(reason_field) == if is_asked { "The poet visits." } else { "" }
    expect tab.value("Minutes on Tue, Mar 2") == if is_asked { "90" } else { "" }
  })
}

test "a term with a new break outlasts a detour, until it's saved or canceled" with test_tabs {
  set_time_limit(2m)
  play(() => {
    (tab, opener) = (open_school().cora.open_tab("/setup"), each("Add a term", "Edit Spring"))
    tab.click(opener)
    if opener == "Edit Spring" { tab.click("Remove this break") }
    tab.type("Name", "Spring")
    tab.type("First day", "2027-05-03")
    tab.type("Last day", "2027-05-28")
    tab.click("Sun night")
    tab.click("Add a break")
    tab.type("Break", "Sports day")
    for field in ["From", "Through"] { tab.type(field, "2027-05-10") }
    take_detour(tab, each(:reload, :look_at_calendar))
    expect tab.is_checked("Sun night") and tab.value("Break") == "Sports day"

    ending = each("Save term", "Cancel")
    tab.click(ending)
    if ending == "Save term" { expect tab.has_text(css("#terms"), "18 school nights") }
    tab.click(opener)
    expect tab.is_checked("Sun night") == (opener == "Edit Spring" and ending == "Save term")
  })
}

test "a group's subjects outlast a reload, until it's saved or canceled" with test_tabs {
  play(() => {
    (tab, opener) = (open_school().cora.open_tab("/setup"), each("Add a group", "Edit Artists"))
    tab.click(opener)
    if opener == "Add a group" { tab.type("Name", "Medics") }
    tab.type("Students", "7")
    tab.type("Their subjects", "Biology")
    tab.click(css("[role=option]", text: "Biology"))
    tab.reload()
    tab.click(opener)
    expect tab.value("Students") == "7" and tab.is_visible("Remove: Biology")

    ending = each("Save group", "Cancel")
    tab.click(ending)
    expect tab.has_text(css("#groups"), "7 students") == (ending == "Save group")
    tab.click(opener)
    expect tab.is_visible("Remove: Biology")
      == (opener == "Edit Artists" and ending == "Save group")
  })
}

// ## Drawn visits to the editor

type Day = Int where 1 <= it <= 26
type Place = Int where 0 <= it < 20

// Each way in which the editor can change under what's been entered.
type Event =
  | clear_minutes
  | make_light
  | make_heavy
  | type_due(Day)
  | pick_day(Place)
  | take_suggestion
  | fit
  | set_night(minutes: Place)
  | change_limit(is_generous: Bool)
  | detour(Detour)

type Events = List<Event> where it.size <= 6

fn entries(tab: BrowserTab) -> List<Text> {
  ["Title", "Subject", "Minutes in all", "Start date", "Due date"].map(field => tab.value(field))
    + tab.texts(css(".night-list > *"))
}

test "nothing that happens in the editor loses an entry" (is_new: Bool, events: Events)
    with test_tabs {
  set_time_limit(5m)
  play(() => {
    school = open_school()
    id = school.assign(school.ann, "Essay", work_in(school.english, 1, 5, 40))
    tab = school.ann.open_tab(if is_new { "/assignments/new" } else { "/assignments/{id}/edit" })
    fill_in(tab, "Poems", "English", 2, 3, 90)
    tab.type(reason_field, "The poet visits.")

    for event in events {
      match event {
        :clear_minutes => tab.type("Minutes in all", "")
        :make_light => tab.type("Minutes in all", "9")
        :make_heavy => tab.type("Minutes in all", "300")
        :type_due(day) => tab.type("Due date", "{march(day)}")
        :pick_day(place) => if tab.texts(css(".month button")).get(place) is some(day) {
          tab.click(css(".month button[aria-label*='Mar {day}:']"))
        }
        :take_suggestion => if tab.texts(css(".verdict button")).last() is some(label) {
          tab.click(label)
        }
        :fit => if tab.is_visible("Fit around other work") { tab.click("Fit around other work") }
        :set_night(minutes) => if tab.is_visible("Minutes on Tue, Mar 2") {
          tab.type("Minutes on Tue, Mar 2", "{minutes}")
        }
        :change_limit(is_generous) => {
          school.set_limit(if is_generous { 600 } else { 60 })
          wait(5s)
        }
        :detour(detour) => {
          before = entries(tab)
          take_detour(tab, detour)
          expect entries(tab) == before
        }
      }
    }

    // No limit has room for this, so the reason is asked for again.
    fill_in(tab, "Poems", "English", 2, 3, 601)
    tab.type("Minutes on Tue, Mar 2", "")
    expect tab.value(reason_field) == "The poet visits."
  })
}
