// Follows the example in README.md, step by step, and reads back each figure that it gives.
import test_tabs { BrowserTab, css, open_tab }
import time { Date }
import server/scenarios { checkpoint, wait }
import ../share/term { march }
import ../share/words
import ./account { mailed_code, sign_in_by_form }
import ./main { play }

with scenarios

fn later(day: Date, days: Int) -> Date { day.plus_days(days) else never }

// Steps 1 to 3.
fn set_up_grade(cora: BrowserTab, monday: Date) {
  sign_in_by_form(cora, "admin", "a-password")
  cora.click("Setup")
  cora.click("Add a term")
  cora.type("Name", "Trial")
  cora.type("First day", "{monday}")
  cora.type("Last day", "{later(monday, 11)}")
  cora.type("Nightly limit, in minutes", "60")
  cora.click("Save term")

  for name in ["Art", "English"] {
    cora.type("New subject", name)
    cora.click("Add subject")
  }

  groups: [(Text, Text, List<Text>)] = [
    ("Artists", "12", ["Art", "English"]),
    ("Writers", "20", ["English"]),
  ]
  for (name, students, subjects) in groups {
    cora.click("Add a group")
    cora.type("Name", name)
    cora.type("Students", students)
    for subject in subjects {
      cora.type("Their subjects", subject)
      cora.click(css("[role=option]", text: subject))
    }

    cora.click("Save group")
  }
}

// Step 5.
fn invite_ann(cora: BrowserTab) -> BrowserTab {
  since = checkpoint()
  cora.click("People")
  cora.type("Their name", "Ann")
  cora.type("Their email", "ann@example.com")
  cora.click("Invite")

  ann = open_tab("/reset#{mailed_code("ann", since)}", browser: "private")
  ann.type("Password", "a-password")
  ann.click("Set password")
  ann.click("Sign in with it")
  sign_in_by_form(ann, "ann", "a-password")
  ann
}

// The start is left as the editor gives it.
fn enter(tab: BrowserTab, title: Str, subject: Str, minutes: Int, due: Date) {
  tab.click("Assignments")
  tab.click("New assignment")
  tab.type("Title", title)
  tab.type("Subject", subject)
  tab.type("Minutes in all", "{minutes}")
  tab.type("Due date", "{due}")
}

test "README.md's example works on every day of the week, and over a new year" with test_tabs {
  set_time_limit(2m)
  days_later = each(0, 1, 2, 3, 4, 5, 6, 297)
  play(() => {
    wait(24h * days_later)
    today = later(march(1), days_later)
    monday = later(today, 8 - today.weekday())
    (friday, next_tuesday) = (later(monday, 4), later(monday, 8))

    cora = open_tab("/")
    set_up_grade(cora, monday)
    enter(cora, "Sketchbook", "Art", 120, friday)
    expect cora.value("Start date") == "{monday}"
    expect cora.is_visible("It comes to 4 nights of 30 min.")
    cora.click("Put on the calendar")

    ann = invite_ann(cora)
    enter(ann, "Essay", "English", 150, friday)
    expect ann.is_visible("This would overload 1 group.")
    expect ann.texts(css(".overloads li")) == [
      "Artists (12 students): 4 nights over, reaching 68 min on {words.day(monday)} "
        + "Also that night: Coordinator's “Sketchbook” (30 min)",
    ]
    expect ann.is_visible("It has 30 minutes too many to fit around other work.")
    expect ann.is_visible("The nearest due date that fits is {words.day(next_tuesday)}.")

    ann.click("Use {words.day(next_tuesday)}")
    expect ann.is_visible("This needs no approval.")
    expect ann.is_visible("It comes to 5 nights of 30 min.")
    ann.click("Put on the calendar")
    ann.click("Calendar")
    expect ann.texts(css("[aria-label='Nights of Artists'] .heat")).join(",") == "60,60,60,60,30,,,"
    expect ann.texts(css("[aria-label='Nights of Writers'] .heat")).join(",") == "30,30,30,30,30,,,"
  })
}
