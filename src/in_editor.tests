// What scenes use to work the editor, and to read it back.
import test_tabs { BrowserTab, css }
import ../share/term { march }
import ../share/work { work_in }
import ./school { School }

pub const reason_field = "Or tell the coordinator why it can't move"

// The dates are days of March.
pub fn fill_in(tab: BrowserTab, title: Str, subject: Str, start: Int, due: Int, minutes: Int) {
  tab.type("Title", title)
  tab.type("Subject", subject)
  tab.type("Minutes in all", "{minutes}")
  tab.type("Start date", "{march(start)}")
  tab.type("Due date", "{march(due)}")
}

// Presses "Put on the calendar" or "Ask for approval", whichever is offered.
pub fn press_save(tab: BrowserTab) { tab.click(css("#assignment button.primary")) }

// The figures in the screen's lists of nights, as in "60, 21, 60". Each has to give its unit.
pub fn minutes_shown(tab: BrowserTab) -> Text {
  figures = tab.texts(css(".night-list b"))
  expect figures.all(it => it.ends_with(" min") or it == "No homework")
  figures.join(", ").replace(" min", "")
}

// What's in each night's field, from March 1 to 4.
pub fn settings_shown(tab: BrowserTab) -> List<Text> {
  ["Mon, Mar 1", "Tue, Mar 2", "Wed, Mar 3", "Thu, Mar 4"].map(day => tab.value("Minutes on {day}"))
}

// Bo fills Artists' March 2 and a third of Scientists' March 3, and Ann enters an essay over them.
// This returns her tab, and the id of Bo's sketch.
pub fn enter_essay(school: School) -> (BrowserTab, Text) {
  sketch = school.assign(school.bo, "Sketch", work_in(school.art, 2, 3, 60))
  _ = school.assign(school.bo, "Lab", work_in(school.biology, 3, 4, 20))
  tab = school.ann.open_tab("/assignments/new")
  fill_in(tab, "Essay", "English", 1, 5, 151)
  (tab, sketch)
}
