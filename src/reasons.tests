// A reason belongs to the one unfinished assignment that it was typed beside.
import random
import test_tabs { BrowserTab, TabStorageArea, css }
import server/scenarios { wait }
import ./account { sign_in_by_form, signed_in }
import ./drawn { Seed }
import ./in_editor { fill_in, reason_field }
import ./main { play }
import ./requests
import ./school { ask_for_essay, first_waiting, open_school }

with scenarios

const better_reason = "The board moved the deadline"

test "a reason that was left at school doesn't replace one from home, unless it's chosen"
    with test_tabs {
  play(() => {
    school = open_school()
    _ = ask_for_essay(school)
    tab = school.ann.open_tab("/assignments")
    tab.click("Change Essay")
    tab.type(reason_field, "Because the")
    tab.click("Calendar")

    home = school.ann.open_tab("/assignments", browser: "home")
    home.click("Change Essay")
    home.type(reason_field, better_reason)
    home.click("Ask for approval")

    tab.click("Assignments")
    tab.click("Change Essay")
    expect tab.value(reason_field) == "Because the"
    expect tab.screen().contains("This changed to “{better_reason}” while you were editing.")
    tab.type("Minutes in all", "270")
    for _ in 0..2 { tab.click("Ask for approval") }
    expect first_waiting(school).reason == better_reason

    choice = each("Use theirs", "Keep mine")
    tab.click(choice)
    tab.click("Ask for approval")
    request = first_waiting(school)
    expect request.reason == if choice == "Keep mine" { "Because the" } else { better_reason }
    expect request.details.work.minutes == 270
  })
}

fn begin_project(tab: BrowserTab) {
  fill_in(tab, "Project", "English", 15, 19, 280)
  tab.type(reason_field, "The board")
}

test "a reason outlasts the saving of other work, but not Discard" with test_tabs {
  play(() => {
    school = open_school()
    monday = school.ann.open_tab("/assignments/new")
    begin_project(monday)
    monday.close()
    wait(24h)

    tab = school.ann.open_tab("/assignments/new")
    fill_in(tab, "Quiz", "English", 2, 3, 20)
    tab.click("Put on the calendar")
    tab.click("New assignment")
    tab.click("Continue here")
    expect tab.value("Title") == "Project" and tab.value(reason_field) == "The board"

    tab.reload()
    tab.click("Discard")
    fill_in(tab, "Poems", "English", 3, 4, 90)
    expect tab.value(reason_field) == ""
  })
}

test "two new assignments in two tabs each have their own reason" with test_tabs {
  play(() => {
    school = open_school()
    first = school.ann.open_tab("/assignments/new")
    begin_project(first)
    second = school.ann.open_tab("/assignments/new")
    fill_in(second, "Poems", "English", 2, 3, 90)
    expect second.value(reason_field) == ""
    second.type(reason_field, "The poet")

    for tab in [first, second] { tab.reload() }
    expect first.value("Title") == "Project" and first.value(reason_field) == "The board"
    expect second.value("Title") == "Poems" and second.value(reason_field) == "The poet"
  })
}

test "a reason outlasts a save that's lost, and a tab that's open elsewhere" with test_tabs {
  play(() => {
    school = open_school()
    (calendar, tab) = (school.ann.open_tab("/"), school.ann.open_tab("/assignments/new"))
    begin_project(tab)
    if each(false, true) {
      tab.set_network(:offline)
      tab.click("Ask for approval")
      wait(1m)
    }

    tab.close()
    calendar.set_network(:ok)
    wait(1m)
    calendar.visit("/assignments/new")
    wait(1m)
    calendar.click("Ask for approval")
    expect school.ann.send(Server.requests.mine()).map(it => it.reason) == ["The board"]
  })
}

test "a sign-out erases a reason, and leaves the rest" with test_tabs {
  play(() => {
    school = open_school()
    address = "/assignments/{ask_for_essay(school).0}/edit"
    (tab, has_more) = (school.ann.open_tab(address), each(false, true))
    if has_more { tab.type("Title", "Long essay") }
    tab.type(reason_field, "Because the")
    tab.click("Sign out")
    sign_in_by_form(tab, "ann", "a-password")
    expect not stored_text(tab).contains("Because the")

    tab.visit(address)
    expect tab.value(reason_field) == "It's for the exam board."
    expect (tab.value("Title") == "Long essay") == has_more
      and tab.is_visible("Discard") == has_more
  })
}

test "a reason that the last release left on the device can be read, but isn't sent"
    with test_tabs {
  play(() => {
    school = open_school()
    tab = school.ann.open_tab("/assignments/new")
    tab.store(:local, "reason for {school.term_id}", `"The board"`)
    fill_in(tab, "Poems", "English", 2, 3, 90)
    expect tab.is_visible("You once typed this reason here: “The board”")
    expect tab.value(reason_field) == ""
    tab.click("Erase it")
    expect not tab.screen().contains("The board")
  })
}

// ## Drawn comings and goings

// Each step is for one of two tabs, or of two devices. Both begin with the first kind.
fn draw_steps<Kind: Copy>(seed: Seed, kinds: [Kind]) -> List<(Int, Kind)> {
  var rng = random.new(seed), steps: List<(Int, Kind)> = [(0, kinds[0]), (1, kinds[0])]
  for _ in 0..10 { steps.push((rng.below(2), rng.choice(kinds) else never)) }
  steps
}

// Presses a button of the draft that's listed with this title, and says whether there was one.
fn press_on_draft(tab: BrowserTab, title: Str, label: Str) -> Bool {
  parts = tab.texts(css(".draft > *"))
  listed_at = parts.find_where(it => it.starts_with("Title {title}")) else return false
  button_at = listed_at + (parts[listed_at..].find(label) else panic("it has that button"))
  tab.click(css(".draft > :nth-child({button_at + 1})"))
  true
}

type Errand =
  | retype
  | linger
  | reload
  | reopen
  | sleep
  | take_up
  | discard
  | cancel
  | ask
  | sign_out

test "each new assignment has just the reason that was typed beside it" (seed: Seed)
    with test_tabs {
  set_time_limit(5m)
  play(() => {
    (school, address) = (open_school(), "/assignments/new")
    var tabs = [school.ann.open_tab(address), school.ann.open_tab(address)]
    var unfinished = Map<Text, Text>()  // Their reasons, by title.
    for step, (side, errand) in draw_steps(seed, Errand.all) {
      (tab, title) = (copy tabs[side], tabs[side].value("Title"))
      match errand {
        :retype => {
          typed_for: Text = if title.is_empty() { "Work {step}." } else { title }
          if title.is_empty() { fill_in(tab, typed_for, "English", 22, 23, 90) }
          tab.type(reason_field, "Reason {step}.")
          unfinished[typed_for] = "Reason {step}."
        }
        :linger => wait(12s)
        :reload => tab.reload()
        :reopen | :sleep => {
          tab.close()
          if errand is :sleep { wait(24h) }
          tabs[side] = school.ann.open_tab(address)
        }
        :take_up => _ = press_on_draft(tab, "Work", "Continue here")
        :discard => if unfinished.keys().first_where(it => it != title) is some(other)
            and press_on_draft(tab, other, "Discard") {
          _ = unfinished.swap_remove(other)

          // Stet doesn't always empty another tab that has opened it since.
          if tabs[1 - side].value("Title") == other { tabs[1 - side].reload() }
        }
        :cancel | :ask => if unfinished.get(title) is some(reason) and not reason.is_empty() {
          tab.click(if errand is :ask { "Ask for approval" } else { "Cancel" })
          asked =
            signed_in("Ann").send(Server.requests.mine()).filter(it => it.details.title == title)
          expect asked.all(it => it.reason == reason) and asked.is_empty() == (errand is :cancel)
          _ = unfinished.swap_remove(title)
          tab.click("New assignment")
        }
        :sign_out => {
          tab.click("Sign out")
          sign_in_by_form(tab, "ann", "a-password")
          for each_tab in tabs { each_tab.visit(address) }
          for key in unfinished.keys() { unfinished[key] = "" }
          expect not stored_text(tab).contains("Reason ")
        }
      }

      for each_tab in tabs {
        shown = each_tab.value("Title")
        expect shown.is_empty() or each_tab.value(reason_field) == unfinished.get(shown)
      }
    }

    wait(12s)
    for title, reason in unfinished {
      if tabs[1].value("Title") == title { continue }
      _ = press_on_draft(tabs[0], title, "Continue here")
      expect tabs[0].value("Title") == title and tabs[0].value(reason_field) == reason
    }

    // The device keeps no reason whose assignment has gone.
    kept = stored_text(tabs[0]).split_text("Reason ").list().size - 1
    expect kept == unfinished.count((_, reason) => not reason.is_empty())
  })
}

fn stored_text(tab: BrowserTab) -> Text {
  areas: [TabStorageArea] = [:local, :session, :device, :tab, :unsent]
  areas.flat_map(area => tab.stored_keys(area).filter_map(key => tab.stored(area, key))).join(" ")
}

type Move = retype | reload | keep_mine | use_theirs | ask | ask_slowly

// What a device has typed, and the saved reason that it was last typed over or chosen over.
data Typing { text: Text, over: Text }

test "a reason only replaces one that its teacher has seen" (seed: Seed) with test_tabs {
  set_time_limit(5m)
  play(() => {
    school = open_school()
    address = "/assignments/{ask_for_essay(school).0}/edit"
    tabs = [school.ann.open_tab(address), school.ann.open_tab(address, browser: "home")]
    var saved = copy first_waiting(school).reason, typed = Map<Int, Typing>()
    for step, (side, move) in draw_steps(seed, Move.all) {
      tab = tabs[side]
      has_clash = typed.get(side) is some(own) and own.over != saved
      match move {
        :retype => {
          tab.type(reason_field, "Reason {step}.")
          typed[side] = Typing { text: "Reason {step}.", over: typed.get(side)?.over else saved }
        }
        :reload => tab.reload()
        :keep_mine => if has_clash and edit typed.get(side) is some(own) {
          tab.click("Keep mine")
          own.over = saved
        }
        :use_theirs => if has_clash {
          tab.click("Use theirs")
          _ = typed.swap_remove(side)
        }
        :ask => {
          tab.click("Ask for approval")
          if not has_clash and typed.swap_remove(side) is some(own) { saved = own.text }
        }

        // Another reason is saved while this one is on its way.
        :ask_slowly => {
          phone = school.ann.open_tab(address, browser: "phone")
          phone.type(reason_field, "Reason {step}.")
          tab.set_network(:late_request(2s))
          tab.click("Ask for approval")
          phone.click("Ask for approval")
          phone.close()
          saved = "Reason {step}."
        }
      }

      wait(5s)
      tab.set_network(:ok)
      expect first_waiting(school).reason == saved
      if tab.address() != address { tab.click("Change Essay") }
      for i, each_tab in tabs {
        expect each_tab.value(reason_field) == (typed.get(i)?.text else saved)
        expect each_tab.screen().contains("This changed to “{saved}”")
          == (typed.get(i) is some(own) and own.over != saved)
      }
    }
  })
}
