import test_tabs { css }
import server/scenarios
import ../share/term { march, spring }
import ../share/work { work_in }
import ./account { signed_in }
import ./main { play }
import ./school { open_school }

with scenarios

test "a coordinator adds a term, changes its limit and nights, and removes it" with test_tabs {
  play(() => {
    tab = signed_in("admin").open_tab("/setup")
    tab.click("Add a term")
    tab.type("Name", "Spring")
    tab.type("First day", "2027-03-01")
    tab.type("Last day", "2027-02-26")
    tab.click("Add a break")
    tab.type("Break", "Field trip")
    tab.type("From", "2027-03-10")
    tab.type("Through", "2027-03-12")
    tab.click("Save term")
    expect tab.screen().contains("A term ends after it begins, and lasts a year at most.")
    tab.type("Last day", "2027-03-26")
    tab.click("Save term")
    expect tab.texts(css("#terms small")) == ["Mar 1 – Mar 26, 2027 · 14 school nights"]
    expect tab.is_visible("90 min a night")

    tab.click("Edit Spring")
    tab.type("Nightly limit, in minutes", "75")
    tab.click("Sun night")
    tab.click("Save term")
    expect tab.has_text(css("#terms"), "17 school nights") and tab.is_visible("75 min a night")

    tab.click("Remove Spring")
    tab.click("Remove")
    expect tab.count(css("#terms li")) == 0
  })
}

test "a term needs a real time zone, and can't share a day with another" {
  play(() => {
    admin = signed_in("admin")
    expect admin.send(Server.terms.add(Term { ..spring(), time_zone: "Mars" })) fails e
      and e.message.starts_with("Choose a time zone")

    _ = admin.send(Server.terms.add(spring()))
    next = Term { name: "Next", first_day: march(26), last_day: march(31) }
    expect admin.send(Server.terms.add(next)) fails e and e.message == "Those dates overlap Spring."
    _ = admin.send(Server.terms.add(Term { ..next, first_day: march(27) }))
  })
}

test "a coordinator is warned of a break that squeezes work over the limit, and may still save it"
    with test_tabs {
  play(() => {
    school = open_school()
    _ = school.assign(school.ann, "Mural", work_in(school.art, 15, 19, 240))
    tab = school.cora.open_tab("/setup/terms/{school.term_id}")
    expect not tab.is_visible(css(".verdict"))
    tab.type("Through", "2027-03-17")
    expect tab.texts(css(".overloads li"))
      == ["Artists (12 students): 1 night over, reaching 240 min on Thu, Mar 18"]

    tab.click("Save term")
    expect school.ann.open_tab("/").texts(css(".heat.heat-over")) == ["240"]
  })
}
