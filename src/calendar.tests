// These read the calendar's figures back from the page, and compare them with sums done by hand.
import test_tabs { BrowserTab, css }
import time { Date }
import server/scenarios { wait }
import ../share/term { Term, march }
import ./account { signed_in }
import ./main { play }
import ./school { busy_school }

with scenarios

fn heat_row(tab: BrowserTab, group: Str) -> Text {
  tab.texts(css("[aria-label='Nights of {group}'] .heat")).join(",")
}

test "the heat map has each group's minutes, and marks what a lower limit puts over"
    with test_tabs {
  play(() => {
    school = busy_school()
    tab = school.ann.open_tab("/")
    expect heat_row(tab, "Artists") == "26,26,25,25,,,60,,,,,,,"
    expect heat_row(tab, "Scientists") == "26,26,59,58,33,,,,,,,,,"
    expect tab.count(css(".heat.heat-over")) == 0
    expect tab.texts(css(".stats dd")) == [
      "60 min", "For every group", "0 of 14", "None ahead", "60 min", "Artists, Mar 15", "3",
      "1 set by you",
    ]
    expect tab.texts(css("#heat-map .week")) == ["Mar 1", "Mar 8", "Mar 15", "Mar 22"]
    expect tab.texts(css("#heat-map .more")) == ["Scroll on to Mar 25"]

    school.set_limit(58)
    wait(5s)
    expect tab.texts(css(".heat.heat-over")) == ["60", "59"]
    expect tab.is_visible("2 of 14") and tab.is_visible("Next on Wed, Mar 3")
  })
}

test "an evening lists the work that falls on it" with test_tabs {
  play(() => {
    school = busy_school()
    tab = school.ann.open_tab("/")
    tab.click("Scientists, Wed, Mar 3: 59 min")
    expect tab.texts(css("dialog li strong")) == ["Essay", "Lab report"]
    expect tab.texts(css("dialog li .number")) == ["25 min", "34 min"]
    expect tab.is_visible("59 min in all, with room for 1 more.")
    school.set_limit(50)
    wait(5s)
    expect tab.is_visible("59 min in all, which is 9 over the limit.")
  })
}

test "the calendar opens on the current term, and the others can be picked" with test_tabs {
  play(() => {
    expect signed_in("admin").open_tab("/").is_visible("Set up the grade")

    school = busy_school()
    new_year = Date.of(2027, 1, 1) else never
    winter = Term { name: "Winter", first_day: new_year, last_day: new_year.with_day(29) }
    for other in [winter, Term { name: "Easter", first_day: march(29), last_day: march(31) }] {
      _ = school.cora.send(Server.terms.add(other))
    }

    wait(48h)
    tab = school.ann.open_tab("/")
    expect tab.texts(css("h1")) == ["Spring"]
    tab.type("Term", "Easter")
    expect tab.texts(css("h1")) == ["Easter"] and heat_row(tab, "Artists") == ",,"
  })
}

test "a group's chart stacks its assignments to scale, and shows how each is spread"
    with test_tabs {
  play(() => {
    school = busy_school()
    school.set_limit(100)
    tab = school.ann.open_tab("/")
    expect tab.texts(css(".shares small")) == ["Due Mar 5 · Ann", "Due Mar 16 · Bo"]

    tab.click(css("[role=tab]", text: "Scientists"))
    expect tab.texts(css(".pile")).join(",") == "26,26,59,58,33,,,,,,,,,"
    expect tab.texts(css("[aria-label='Nights of Lab report'] .lane-cells > *")).join(",")
      == ",,34,33,33,,,,,,,,,"
    wednesday = ".pile[aria-label='Wed, Mar 3: 59 min']"
    expect style_of(tab, "{wednesday} .color-2").contains("height: 25%")
    expect style_of(tab, "{wednesday} .color-1").contains("height: 34%")

    school.set_limit(30)
    wait(5s)
    tab.click(css("[role=tab]", text: "Artists"))
    expect style_of(tab, ".piles").contains("--limit: 50%")
    expect tab.texts(css(".pile.over")) == ["60"]
  })
}

fn style_of(tab: BrowserTab, selector: Str) -> Text {
  tab.attribute(css(selector), "style") else ""
}

test "past weeks are hidden until they're asked for" with test_tabs {
  play(() => {
    busy_school().set_limit(58)
    wait(8 * 24h)
    tab = signed_in("ann").open_tab("/")
    expect heat_row(tab, "Artists") == ",,60,,,,,,," and tab.texts(css("#heat-map .today")) == ["T"]
    expect tab.texts(css(".shares small")) == ["Due Mar 16 · Bo"]
    expect tab.is_visible("2 of 14") and tab.is_visible("Next on Mon, Mar 15")
    tab.click("Show past weeks")
    expect heat_row(tab, "Artists") == "26,26,25,25,,,60,,,,,,,"
  })
}
