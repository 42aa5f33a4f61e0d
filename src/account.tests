// Scenes get their users from `signed_in`, and from `invited` in people.tests.
import test_tabs { BrowserTab, open_tab }
import server/scenarios {
  Checkpoint, Reply, TestClient, anonymous, as_user, becomes_true, checkpoint, last_as_reply,
}
import ./main { play }
import ./people { invited }
import ./state { is_allowed_at, noon }

// Returns the code in the newest mail to them, which starts with a link that ends in it.
pub fn mailed_code(name: Str, since: Checkpoint) -> Text {
  to_them: Text = "MAIL {name.lower_ascii()}@example.com"
  expect becomes_true(20s, () => not since.outgoing_calls(to_them).is_empty())
  line = copy last_as_reply(since.outgoing_calls(to_them)).body.lines()[0]
  Text(line.cut('#').1 else line)
}

// The settings in `play` add a coordinator, who is `signed_in("admin")`.
pub fn signed_in(name: Str) -> TestClient {
  signing_in = Server.account.sign_in("{name}@example.com", "a-password")
  as_user(name).with_login(anonymous().post_call(signing_in))
}

pub fn sign_in_by_form(tab: BrowserTab, name: Str, password: Str) {
  tab.type("Email", "{name}@example.com")
  tab.type("Password", password)
  tab.click("Sign in")
}

test "signing in takes the right password, which its owner can change" with scenarios, test_tabs {
  play(() => {
    (_, tab) = (invited("ann"), open_tab("/"))
    sign_in_by_form(tab, "ann", "a-wrong-one")
    expect tab.is_visible("Those details don't match an account.")
    sign_in_by_form(tab, "ann", "a-password")
    tab.visit("/account")
    tab.type("Current password", "a-password")
    tab.type("New password", "another-password")
    tab.click("Change password")
    expect tab.is_visible("Your password has been changed.")
  })
}

test "people choose the name that their colleagues see" with scenarios, test_tabs {
  play(() => {
    (ann, _) = invited("ann")
    tab = ann.open_tab("/account")
    tab.type("Your name, as colleagues see it", "Ann Okafor")
    tab.click("Save name")
    expect ann.send(Server.account.me()) == Me { name: "Ann Okafor", is_coordinator: false }
  })
}

test "a teacher can't take a colleague's name" with scenarios {
  play(() => {
    (_, (bo, _)) = (invited("Ann"), invited("Bo"))
    expect bo.send(Server.account.rename(Edit.of("Bo", "Ann"))) fails e
      and e.message.starts_with("Someone else has that name.")
  })
}

test "a blank or reversed letters don't get anyone a colleague's name" with scenarios {
  (name, why) = each(
    ("Ann\u{2800}", "Someone else has that name."),
    ("Ann\u{1}", "A name can't have control characters"),
    ("Ann\u{7f}", "A name can't have control characters"),
    ("\u{202e}nnA", "A name can't have control characters"),
    ("\u{2800}", "Enter a name"),
  )

  play(() => {
    (_, (bo, _)) = (invited("Ann"), invited("Bo"))
    expect bo.send(Server.account.rename(Edit.of("Bo", name))) fails e
      and e.message.starts_with(why)
    cora = signed_in("admin")
    expect cora.send(Server.people.invite(name, "cy@example.com", :teacher)) fails e
      and e.message.starts_with(why)
    expect cora.send(Server.people.list()).map(it => it.name) == ["Coordinator", "Ann", "Bo"]
  })
}

test "names in any script are accepted, with the joiners that they need" with scenarios {
  name = each("Zoë O'Brien-Ng", "李娜", "علی\u{200c}رضا")
  play(() => expect invited("Bo").0.send(Server.account.rename(Edit.of("Bo", name))) == name)
}

test "a name that would now be refused may be kept, or changed" {
  earlier: UserName = each("Ann\u{2800}", "Ann\u{1}", "\u{202e}nnA", "\u{2800}")
  var before = State {}
  before.names.put("ann", "Ann")
  before.names.put("bo", earlier)
  wanted: UserName = each(earlier, "Bo")
  expect is_allowed_at(noon(1), before, "bo", db => db.names.put("bo", wanted))
  set_name(edit before, "bo", wanted)
  expect name_of(before, "bo") == wanted
}
