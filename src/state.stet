// What the server saves, and the rules that it follows. Rows are held in memory, and each change is
// synced to a log on disk before the reply is sent.
import server/members
import server/private_rows { Private }
import server/saved_state
import server/store
import ../share/grade { Color, Group, Name }
import ../share/load { Change }
import ../share/plan { Details, Remark, ShownReply }
import ../share/planner { Placed }
import ../share/term { Term }
import ../share/work { Work }
import ./roles { Role }
import ./rules

// A form shows the message that follows each `where`.
pub type UserName = Text
  where not it.is_blank() and it.char_count() <= 100, "Enter a name of up to 100 characters."

pub data SavedTerm { term: Term }
pub data SavedSubject { name: Name, color: Color }
pub data SavedGroup { group: Group }

// An assignment that's on the calendar. It has an approver if it was let over the limit.
pub data SavedAssignment {
  teacher_id: Text,
  term_id: Text,
  details: Details,
  approver_id: Text? = none,
}

// A teacher's wish to go over the limit. It has a refusal once a coordinator has declined it.
pub data Request {
  term_id: Text,
  details: Details,
  reason: Remark,
  refusal: Remark? = none,
  refusal_id: Text = "",
}

pub fn Request.reply(self) -> ShownReply? { ShownReply { id: @refusal_id, text: try @refusal } }

pub data AssignmentIndexes { term: store.Index<Text>, subject: store.Index<Text> }

pub AssignmentIndexes is store.Indexes<Text, SavedAssignment> {
  fn add_keys(edit self, _id: Text, saved: SavedAssignment) {
    @term.add(saved.term_id)
    @subject.add(saved.details.work.subject_id)
  }
}

// Each table's key is the row's id.
pub type State {
  // By user id. Show these to others, and not email addresses.
  pub names: store.Table<Text, UserName> = store.Table(),
  pub terms: store.Table<Text, SavedTerm> = store.Table(),
  pub subjects: store.Table<Text, SavedSubject> = store.Table(),
  pub groups: store.Table<Text, SavedGroup> = store.Table(),
  pub assignments: store.Table<Text, SavedAssignment, store.InMemory, AssignmentIndexes> =
    store.Table(),

  // A request has the id of the assignment that it would add or replace.
  pub requests: store.Table<Text, Private<Request>> = store.Table(),
}

pub State is store.Tables

// A term's assignments, each after its id.
pub fn State.assignments_in(self, term_id: Str) -> List<(Text, SavedAssignment)> {
  claim result == @assignments.entries().filter(row => row.1.term_id == term_id)

  rows = @assignments.all_with_key(it => it.term, term_id).to_list()

  // The two lists have the same rows, and both are in the order of their ids.
  spec wanted = @assignments.entries().filter(row => row.1.term_id == term_id)
  prove every row in rows {
    @assignments.row(row.0) == row.1 and row.1.term_id == term_id
  }

  prove every row in rows { @assignments.entries().has(row) }
  prove every row in rows { wanted.has(row) }
  prove every row in wanted {
    @assignments.row(row.0) == row.1 and row.1.term_id == term_id
  }

  prove every row in wanted {
    @assignments.rows_with(it => it.term, term_id).get(row.0) == row.1
  }

  prove every row in wanted { rows.has(row) }
  prove every j in 0..rows.size {
    every i in 0..j { rows[i].0 < rows[j].0 }
  }

  prove every j in 0..wanted.size {
    every i in 0..j { wanted[i].0 < wanted[j].0 }
  }

  proof same_members_sorted(rows, wanted, (a, b) => a.0 < b.0)
  rows
}

pub fn State.works_in(self, term_id: Str) -> List<Work> {
  claim result == @saved_work(term_id)

  @assignments_in(term_id).map(((_, saved)) => saved.details.work)
}

// A term's work, taken from all the rows and not from the index.
pub spec fn State.saved_work(self, term_id: Str) -> List<Work> {
  @assignments.entries().filter(row => row.1.term_id == term_id).map(row => row.1.details.work)
}

// The same, with the assignments' ids.
pub spec fn State.placed_work(self, term_id: Str) -> List<Placed> {
  rows = @assignments.entries().filter(row => row.1.term_id == term_id)
  rows.map(row => Placed { id: row.0, work: row.1.details.work })
}

pub spec fn State.spares_every_group(self, change: Change) -> Bool {
  every id: Text {
    if @groups.row(id) is some(saved) { not change.overloads(saved.group) }
  }
}

// This is false if an assignment and a request have the same id, but different teachers.
pub fn State.has_one_teacher(self, id: Str) -> Bool {
  (some(saved), some(stored)) = (@assignments.get(id), @requests.get(id)) else return true
  saved.teacher_id == stored.owner
}

pub const database = saved_state.Database<State>.new()

// Users sign in with an email address that they've shown is theirs. Their session is in a cookie.
pub const store_options: saved_state.Options = saved_state.Options {
  members: members.Options {
    token_transport: :cookie,
    names: :confirmed_emails,
    // So that a coordinator who leaves can be removed by another.
    top_role: Role.coordinator.rank(),
  },
}

pub State is saved_state.Stored {
  keeps_members = true
  keeps_jobs = true
  staff_role = Role.coordinator.rank()  // The lowest rank for an export that takes `Staff`.

  // These run after every change, and nothing is saved if one is broken. Those that are followed by
  // `proved require` are also proved for every mutation.
  fn rules(before: State, after: State, edit tx: saved_state.Tx) {
    State { names, terms: _, subjects: _, groups: _, assignments: _, requests: _ } = after
    is_coordinator = roles.is_coordinator(tx.role)

    only_own_name = names.all_changes(before.names, (member_id, _, _) => member_id == tx.user_id)
    tx.guard_rule("only a coordinator sets someone else's name", only_own_name or is_coordinator)
    tx.guard_rule(
      "no new name is in use, or has a control",
      rules.new_names_are_allowed(before, after),
    )

    same_setup = rules.setup_is_unchanged(before, after)
    kept_setup = tx.keeps_rule("only a coordinator changes the setup", is_coordinator or same_setup)
    proved require kept_setup

    own_writes = rules.writes_only_own_work(before, after, tx.now, tx.user_id, is_coordinator)
    kept_writes = tx.keeps_rule("nobody moves or writes someone else's work", own_writes)
    proved require kept_writes

    may_remove = is_coordinator or rules.removes_only_own_work(before, after, tx.user_id)
    kept_removals = tx.keeps_rule("only its teacher or a coordinator removes work", may_remove)
    proved require kept_removals

    real_approvals = rules.approvals_are_real(before, after, tx.now, tx.user_id, is_coordinator)
    kept_approvals = tx.keeps_rule("only a coordinator approves work", real_approvals)
    proved require kept_approvals

    own_requests = rules.requests_are_real(before, after, tx.user_id, is_coordinator)
    kept_requests = tx.keeps_rule(
      "only its teacher words a request, and only a coordinator declines it",
      own_requests,
    )
    proved require kept_requests

    within_limit = rules.keeps_to_the_limit(before, after, tx.now, tx.user_id, is_coordinator)
    kept_limit = tx.keeps_rule("no work takes a group over the limit unapproved", within_limit)
    proved require kept_limit

    subjects_fit = rules.new_subjects_fit(before, after, tx.now, tx.user_id, is_coordinator)
    kept_fit = tx.keeps_rule("no work changes subject over the limit unapproved", subjects_fit)
    proved require kept_fit

    in_time = rules.starts_in_time(before, after, tx.now)
    kept_starts = tx.keeps_rule("no work starts in the past, unless it had begun", in_time)
    proved require kept_starts

    same_past = rules.spares_the_past(before, after, tx.now)
    kept_past = tx.keeps_rule("no save adds minutes to a night that has gone", same_past)
    proved require kept_past
  }

  // These run after every change too, and over all the rows when a new release starts.
  fn invariants(before: State, after: State, edit checks: saved_state.Checks) {
    has_nights = rules.work_has_nights(before, after)
    kept_nights = checks.keeps_rule("all work has school nights in its term", has_nights)
    proved require kept_nights

    within_totals = rules.settings_are_within_totals(before, after)
    kept_totals = checks.keeps_rule("set minutes don't exceed their total", within_totals)
    proved require kept_totals

    subjects_exist = rules.used_subjects_exist(before, after)
    kept_subjects = checks.keeps_rule("a subject that's in use exists", subjects_exist)
    proved require kept_subjects

    checks.guard_rule("a request is for one's own work", rules.requests_match_work(before, after))
  }
}
