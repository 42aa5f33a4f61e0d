// What the server saves, and the rules that it follows. Rows are held in memory, and each change is
// synced to a log on disk before the reply is sent.
import server/members
import server/saved_state
import server/store
import ../share/grade { Color, Group, Name }
import ../share/term { Term }
import ./roles { Role }

// A form shows the message that follows each `where`.
pub type UserName = Text
  where not it.is_blank() and it.char_count() <= 100, "Enter a name of up to 100 characters."

pub data SavedTerm { term: Term }
pub data SavedSubject { name: Name, color: Color }
pub data SavedGroup { group: Group }

// Each table's key is the row's id.
pub type State {
  // By user id. Show these to others, and not email addresses.
  pub names: store.Table<Text, UserName> = store.Table(),
  pub terms: store.Table<Text, SavedTerm> = store.Table(),
  pub subjects: store.Table<Text, SavedSubject> = store.Table(),
  pub groups: store.Table<Text, SavedGroup> = store.Table(),
}

pub State is store.Tables

pub const database = saved_state.Database<State>.new()

// Users sign in with an email address that they've shown is theirs. Their session is in a cookie.
pub const store_options: saved_state.Options = saved_state.Options {
  members: members.Options {
    token_transport: :cookie,
    names: :confirmed_emails,
    // So that a coordinator who leaves can be removed by another.
    top_role: Role.coordinator.rank(),
  },
}

pub State is saved_state.Stored {
  keeps_members = true
  keeps_jobs = true
  staff_role = Role.coordinator.rank()  // The lowest rank for an export that takes `Staff`.

  // These run after every change, and nothing is saved if one is broken. Those that are followed by
  // `proved require` are also proved for every mutation.
  fn rules(before: State, after: State, edit tx: saved_state.Tx) {
    State { names, terms, subjects, groups } = after
    is_coordinator = roles.is_coordinator(tx.role)

    only_own_name = names.all_changes(before.names, (member_id, _, _) => member_id == tx.user_id)
    tx.guard_rule("only a coordinator sets someone else's name", only_own_name or is_coordinator)

    same_setup = subjects.all_changes(before.subjects, (_, _, _) => false)
      and terms.all_changes(before.terms, (_, _, _) => false)
      and groups.all_changes(before.groups, (_, _, _) => false)
    kept_setup = tx.keeps_rule("only a coordinator changes the setup", is_coordinator or same_setup)
    proved require kept_setup
  }

  // These run after every change too, and over all the rows when a new release starts.
  fn invariants(before: State, after: State, edit checks: saved_state.Checks) {
    State { subjects, groups, .. } = after

    subjects_exist = groups.all_new_values(
      before.groups,
      saved => saved.group.subject_ids,
      ids => ids.all(id => subjects.has(id)),
    )
    checks.guard_rule("a group's subjects exist", subjects_exist)

    used_subjects_stay = subjects.all_changes(
      before.subjects,
      (id, _, _) => subjects.has(id) or not after.uses_subject(id),
    )
    checks.guard_rule("a subject that's in use isn't removed", used_subjects_stay)
  }
}

fn State.uses_subject(self, id: Str) -> Bool {
  @groups.all().values().any(saved => saved.group.takes(id))
}
