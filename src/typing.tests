// What someone has entered in a form stays there until they save it or cancel.
import test_tabs { BrowserTab, css }
import server/scenarios
import ./main { play }
import ./placing { fill_in }
import ./school { open_school }

with scenarios

const reason_field = "Or tell the coordinator why it can't move"

test "a teacher's reason is still there after they retype the minutes" with test_tabs {
  play(() => {
    tab = open_school().ann.open_tab("/assignments/new")
    fill_in(tab, "Poems", "English", 2, 3, 90)
    tab.type(reason_field, "The poet visits.")
    for typed in ["8", "80"] { tab.type("Minutes in all", typed) }
    expect tab.value(reason_field) == "The poet visits."
  })
}

type Detour = reload | look_at_calendar

fn take_detour(tab: BrowserTab, detour: Detour) {
  match detour {
    :reload => tab.reload()
    :look_at_calendar => {
      tab.click("Calendar")
      tab.back()
    }
  }
}

test "an assignment whose date was picked outlasts a detour" with test_tabs {
  play(() => {
    tab = open_school().ann.open_tab("/assignments/new")
    fill_in(tab, "Poems", "English", 2, 3, 90)
    tab.click(each("Thu, Mar 4: Fits", "Use Thu, Mar 4"))
    take_detour(tab, each(:reload, :look_at_calendar))
    expect tab.value("Title") == "Poems" and tab.value("Due date") == "2027-03-04"
  })
}

test "a term with a new break outlasts a detour, until it's saved or canceled" with test_tabs {
  set_time_limit(2m)
  play(() => {
    (tab, opener) = (open_school().cora.open_tab("/setup"), each("Add a term", "Edit Spring"))
    tab.click(opener)
    if opener == "Edit Spring" { tab.click("Remove this break") }
    tab.type("Name", "Spring")
    tab.type("First day", "2027-05-03")
    tab.type("Last day", "2027-05-28")
    tab.click("Sun night")
    tab.click("Add a break")
    tab.type("Break", "Sports day")
    for field in ["From", "Through"] { tab.type(field, "2027-05-10") }
    take_detour(tab, each(:reload, :look_at_calendar))
    expect tab.is_checked("Sun night") and tab.value("Break") == "Sports day"

    ending = each("Save term", "Cancel")
    tab.click(ending)
    if ending == "Save term" { expect tab.has_text(css("#terms"), "18 school nights") }
    tab.click(opener)
    expect tab.is_checked("Sun night") == (opener == "Edit Spring" and ending == "Save term")
  })
}

test "a group's subjects outlast a reload, until it's saved or canceled" with test_tabs {
  play(() => {
    (tab, opener) = (open_school().cora.open_tab("/setup"), each("Add a group", "Edit Artists"))
    tab.click(opener)
    if opener == "Add a group" { tab.type("Name", "Medics") }
    tab.type("Students", "7")
    tab.type("Their subjects", "Biology")
    tab.click(css("[role=option]", text: "Biology"))
    tab.reload()
    tab.click(opener)
    expect tab.value("Students") == "7" and tab.is_visible("Remove: Biology")

    ending = each("Save group", "Cancel")
    tab.click(ending)
    expect tab.has_text(css("#groups"), "7 students") == (ending == "Save group")
    tab.click(opener)
    expect tab.is_visible("Remove: Biology")
      == (opener == "Edit Artists" and ending == "Save group")
  })
}
