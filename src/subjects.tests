import test_tabs { css }
import server/scenarios
import ./account { signed_in }
import ./main { play }
import ./school { open_school }

with scenarios

test "subjects are listed by name, and no name is used twice" with test_tabs {
  play(() => {
    tab = signed_in("admin").open_tab("/setup")
    expect tab.is_visible("No subjects yet.")
    for name in ["Physics", "art", "PHYSICS "] {
      tab.type("New subject", name)
      tab.click("Add subject")
    }

    expect tab.is_visible("There's already a subject called Physics.")
    expect tab.texts(css("#subjects .subject")) == ["art", "Physics"]
  })
}

test "no color is repeated until all have been used" {
  play(() => {
    admin = signed_in("admin")
    for number in 10..24 { _ = admin.send(Server.subjects.add("Subject {number}")) }
    colors = admin.send(Server.subjects.list()).map(subject => Int(subject.color))
    expect colors == [0, 1, 2, 3, 4, 5, 6, 7, 8, 9, 10, 11, 0, 1]
  })
}

test "a subject can be renamed, and removed unless a group takes it" with test_tabs {
  play(() => {
    cora = open_school().cora
    _ = cora.send(Server.subjects.add("Latin"))
    tab = cora.open_tab("/setup")
    tab.click("Rename Art")
    tab.type("Subject's name", "Fine art")
    tab.click("Save")
    for name in ["Latin", "Fine art"] {
      tab.click("Remove {name}")
      tab.click("Remove")
    }

    expect tab.is_visible("Take Fine art out of Artists first.")
    expect tab.texts(css("#subjects .subject")) == ["Biology", "English", "Fine art"]
  })
}
