import test_tabs { open_tab }
import server/scenarios { TestClient, anonymous, checkpoint, start }
import ../share/work { work_in }
import ./account { mailed_code, sign_in_by_form, signed_in }
import ./main { play }
import ./people
import ./reset
import ./roles { Role }
import ./school { open_school }

// Returns someone whom the first coordinator has invited, and their account's id.
pub fn invited(name: Str, role: Role = :teacher) -> (TestClient, Text) {
  (admin, since) = (signed_in("admin"), checkpoint())
  admin.send(Server.people.invite(name, "{name.lower_ascii()}@example.com", role))
  anonymous().send(Server.reset.set_password(mailed_code(name, since), "a-password"))
  (signed_in(name), id_of(admin, name))
}

fn id_of(staff: TestClient, name: Str) -> Text {
  everyone = staff.send(Server.people.list())
  copy (everyone.first_where(it => it.email.lower_ascii() == "{name.lower_ascii()}@example.com")
    else panic("not listed")).id
}

test "a coordinator invites another, demotes them, and disables them" with scenarios, test_tabs {
  play(() => {
    (office, since) = (signed_in("admin").open_tab("/account"), checkpoint())
    office.click("People")
    office.type("Their name", "ann")
    office.type("Their email", "ann@example.com")
    office.type("Their role", "coordinator")
    office.click("Invite")
    anonymous().send(Server.reset.set_password(mailed_code("ann", since), "a-password"))

    ann = signed_in("ann")
    expect ann.send(Server.people.list()).size == 2
    office.click("Make ann@example.com a teacher")
    expect ann.send(Server.people.list()) fails e and e.kind is :forbidden
    office.click("Disable ann@example.com")
    expect ann.send(Server.people.list()) fails e and e.kind is :signed_out
  })
}

test "a teacher can't invite anyone, give a role, or disable an account" with scenarios {
  play(() => {
    ((ann, _), _) = (invited("ann"), invited("bo"))
    inviting = Server.people.invite("cy", "cy@example.com", :teacher)
    expect ann.send(inviting) fails e and e.kind is :forbidden
    for person in signed_in("admin").send(Server.people.list()) {
      expect ann.send(Server.people.set_disabled(person.id, true)) fails e and e.kind is :forbidden
      expect ann.send(Server.people.set_role(person.id, :coordinator)) fails e
        and e.kind is :forbidden
    }
  })
}

test "a coordinator can disable another, even the first, but not themselves" with scenarios {
  play(() => {
    ((ann, ann_id), first) = (invited("ann", :coordinator), signed_in("admin"))
    ann.send(Server.people.set_disabled(id_of(ann, "admin"), true))
    expect first.send(Server.people.list()) fails e and e.kind is :signed_out
    expect ann.send(Server.people.set_disabled(ann_id, true)) fails e and e.kind is :forbidden
  })
}

test "nobody is invited under a name that's in use, but an invitation can be sent again"
    with scenarios {
  play(() => {
    admin = signed_in("admin")
    for _ in 0..2 {
      admin.send(Server.people.invite("Ann", "ann@example.com", :teacher))
    }

    expect admin.send(Server.people.invite("ann", "annie@example.com", :teacher)) fails e
      and e.message.starts_with("Someone else has that name.")
    expect admin.send(Server.people.list()).map(it => it.name) == ["Coordinator", "Ann"]
  })
}

test "a new ADMIN_EMAIL adds a coordinator with a name of their own" with scenarios {
  play(() => {
    start(["ADMIN_EMAIL=head@example.com", "ADMIN_PASSWORD=a-password"])
    expect signed_in("head").send(Server.people.list()).map(it => it.name)
      == ["Coordinator", "Coordinator 2"]
  })
}

test "deleting an invitation ends its link, and frees its name" with scenarios, test_tabs {
  play(() => {
    (cora, since) = (signed_in("admin"), checkpoint())
    cora.send(Server.people.invite("Cy", "cy@example.com", :teacher))
    code = mailed_code("cy", since)
    cora.open_tab("/people").click("Delete cy@example.com")
    expect anonymous().send(Server.reset.set_password(code, "a-password")) fails _

    cora.send(Server.people.invite("Cy", "cyril@example.com", :teacher))
    expect cora.send(Server.people.list()).map(it => (it.name, it.email))
      == [("Coordinator", "admin@example.com"), ("Cy", "cyril@example.com")]
  })
}

test "a disabled teacher's work stays, and their password works again once they're enabled"
    with scenarios, test_tabs {
  play(() => {
    school = open_school()
    id = school.assign(school.bo, "Sketch", work_in(school.art, 1, 5, 40))
    (office, bo) = (school.cora.open_tab("/people"), open_tab("/", browser: "home"))
    office.click("Disable bo@example.com")
    sign_in_by_form(bo, "bo", "a-password")
    expect bo.is_visible("Sign in") and not bo.is_visible("Sign out")
    expect school.assignment(id).teacher == "Bo"

    office.click("Enable bo@example.com")
    sign_in_by_form(bo, "bo", "a-password")
    expect bo.is_visible("Sign out")
  })
}
