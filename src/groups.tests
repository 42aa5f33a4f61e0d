import test_tabs { css }
import server/scenarios
import ./main { play }
import ./school { open_school }

with scenarios

test "a coordinator adds a group, changes its subjects, and removes it" with test_tabs {
  play(() => {
    tab = open_school().cora.open_tab("/setup")
    tab.click("Add a group")
    tab.type("Name", "All-rounders")
    tab.type("Students", "7")
    tab.click("Save group")
    expect tab.screen().contains("Choose from 1 to 40 subjects.")
    for name in ["Biology", "Art"] {
      tab.type("Their subjects", name)
      tab.click(css("[role=option]", text: name))
    }

    tab.click("Save group")
    expect tab.has_text(css("#groups"), "All-rounders · 7 students")
    expect tab.texts(css("#groups li:first-child .subject")) == ["Art", "Biology"]

    tab.click("Edit All-rounders")
    tab.press_in("Their subjects", "backspace")
    tab.click("Save group")
    expect tab.texts(css("#groups li:first-child .subject")) == ["Biology"]

    tab.click("Remove All-rounders")
    tab.click("Remove")
    expect tab.texts(css("#groups strong")) == ["Artists", "Scientists"]
  })
}

test "a group needs a name of its own, and subjects that exist" {
  play(() => {
    school = open_school()
    twin = Group { name: "artists", students: 3, subject_ids: [school.art] }
    expect school.cora.send(Server.groups.add(twin)) fails e
      and e.message == "There's already a group called Artists."
    expect school.cora.send(Server.groups.add(Group { ..twin, subject_ids: ["latin"] })) fails e
      and e.message == "One of those subjects has been removed."
  })
}
