// A plain model of the whole server, written from NOTES.md.
import time { Date }
import ../share/by_hand
import ../share/grade { Group, Subject }
import ../share/load { Overload }
import ../share/pencilling { Pencilled, Waitlist }
import ../share/plan { Details, ListedGroup, Remark, ShownReply }
import ../share/planner { Problem }
import ../share/term { Term }
import ../share/work { SetNight, Work }
import ./requests { ShownRequest }

pub table Person | shown: Str {
  cora           | "Coordinator"
  ann            | "Ann"
  bo             | "Bo"
}

// `was` and `seen` are what the caller's screen showed, which may be out of date. `has_read` says
// whether it showed the latest reply and reason.
pub type Call =
  | add(term_id: Text, details: Details, reason: Remark?)
  | update(id: Text, was: Details, details: Details, reason: Remark?, has_read: Bool)
  | remove(id: Text, seen: Details, has_read: Bool)
  | withdraw(id: Text, seen: Details, has_read: Bool)
  | approve(seen: ShownRequest)
  | decline(seen: ShownRequest, refusal: Remark)
  | update_term(id: Text, was: Term, term: Term)
  | add_group(group: Group)
  | update_group(was: ListedGroup, group: Group)
  | remove_group(seen: ListedGroup)
  | remove_subject(seen: Subject)

pub data Entry { teacher: Person, term_id: Text, details: Details, is_approved: Bool = false }
pub data Asked { entry: Entry, reason: Text, refusal: Text? = none }

// The groups are by name, and everything else is by id.
pub data Model {
  today: Date,
  terms: Map<Text, Term>,
  subjects: Map<Text, Subject>,
  groups: Map<Text, Group>,
  calendar: Map<Text, Entry> = Map(),
  asked: Map<Text, Asked> = Map(),
}

// Returns false, and changes nothing, if the call is to be refused.
pub fn Model.apply(edit self, who: Person, call: Call, new_id: Str) -> Bool {
  match call {
    :add(term_id, details, reason) =>
      return @place(new_id, [], Entry { teacher: who, term_id, details }, reason)
    :update(id, _, _, _, false) | :remove(id, _, false) | :withdraw(id, _, false)
      if @has_reply_for(who, id) => return false
    :update(id, _, _, some(reason), false)
      if @asked.get(id) is some(asked) and asked.reason != reason => return false
    :update(id, was, details, reason, _) => {
      latest = @latest(id) else return false
      if latest.teacher != who or latest.details != was { return false }
      entered = Entry { teacher: who, term_id: latest.term_id, details }
      return @place(id, was.work.set_nights, entered, reason)
    }
    :remove(id, seen, _) => {
      entry = @calendar.get(id) else return false
      if (who != entry.teacher and who != :cora) or entry.details != seen { return false }
      @forget(id)
    }
    :withdraw(id, seen, _) => {
      entry = @asked.get(id)?.entry else return false
      if who != entry.teacher or entry.details != seen { return false }
      _ = @asked.swap_remove(id)
    }
    _ if who != :cora => return false
    :approve(seen) => {
      if not @is_waiting(seen) or seen.problem is not none { return false }
      entry = @from_today(seen.id, @latest(seen.id) else never)
      @forget(seen.id)
      @calendar[seen.id] = Entry { ..entry, is_approved: true }
    }
    :decline(seen, refusal) => {
      if not @is_waiting(seen) { return false }
      if edit @asked.get(seen.id) is some(asked) { asked.refusal = refusal }
    }
    :update_term(id, was, term) => {
      if @terms.get(id) != was or not @could_be_term(id, term) { return false }
      @terms[id] = term
    }
    :add_group(group) => {
      if @groups.has(group.name) or not @has_subjects_of(group) { return false }
      @groups[group.name] = group
    }
    :update_group(was, group) => {
      if @groups.get(group.name) != was.group or not @has_subjects_of(group) { return false }
      @groups[group.name] = group
    }
    :remove_group(seen) => {
      if @groups.get(seen.group.name) != seen.group { return false }
      _ = @groups.swap_remove(seen.group.name)
    }
    :remove_subject(seen) => {
      if @groups.any((_, group) => group.subject_ids.has(seen.id)) { return false }
      if @calendar.any((_, entry) => entry.details.work.subject_id == seen.id) { return false }
      return @subjects.swap_remove(seen.id) is not none
    }
  }

  true
}

fn Model.place(edit self, id: Str, had: [SetNight], entered: Entry, reason: Remark?) -> Bool {
  settings = entered.details.work.set_nights
  settable =
    by_hand.nights_for(@term(entered.term_id), entered.details.work).filter(it => it >= @today)
  if Set.of(settings.map(it => it.night)).size < settings.size { return false }
  if settings.any(it => not had.has(it) and not settable.has(it.night)) { return false }

  entry = @as_saved(id, entered)
  if @only_renames(id, entry) { @rename(id, entry, reason) } else { @save(id, entry, reason) }
}

// The editor opens a waiting request with its start where it is today, so that's no change either.
fn Model.only_renames(self, id: Str, entry: Entry) -> Bool {
  (some(asked), some(shown)) = (@asked.get(id), @request(id)) else return false
  work = entry.details.work
  @calendar.has(id)
    and entry.details.title != asked.entry.details.title
    and (work == @as_saved(id, asked.entry).details.work or work == shown.moved)
}

fn Model.rename(edit self, id: Str, entry: Entry, reason: Remark?) -> Bool {
  (asked, title) = (copy (@asked.get(id) else never), entry.details.title)
  can_go_on = not @has_run_out(asked.entry)
    and @problem(id, @from_today(id, asked.entry)) is none
    and @problem(id, entry) is none
  if can_go_on or (reason is some(given) and given != asked.reason) {
    if not @save(id, entry, reason) { return false }
  } else if edit @asked.get(id) is some(stuck) {
    stuck.entry.details.title = title
  }

  if edit @calendar.get(id) is some(placed)
      and placed.details.work.subject_id == entry.details.work.subject_id {
    placed.details.title = title
  }

  true
}

fn Model.save(edit self, id: Str, entry: Entry, reason: Remark?) -> Bool {
  if @problem(id, entry) is not none { return false }
  if not @overloads(id, entry).is_empty() {
    @asked[id] = Asked { entry, reason: reason else return false }
    return true
  }

  is_approved =
    @calendar.get(id) is some(was) and was.is_approved and was.details.work == entry.details.work
  @forget(id)
  @calendar[id] = Entry { ..entry, is_approved }
  true
}

// An edit that comes to the same as the calendar's work leaves that as it is.
fn Model.as_saved(self, id: Str, entry: Entry) -> Entry {
  term = @term(entry.term_id)
  var work = @with_gone_nights(id, term, entry.details.work)
  if @calendar.get(id)?.details.work is some(was) and @with_gone_nights(id, term, was) == work {
    work = was
  }

  Entry { ..entry, details: Details { ..entry.details, work } }
}

fn Model.with_gone_nights(self, id: Str, term: Term, work: Work) -> Work {
  var settings = work.set_nights.filter(it => it.night >= @today)
  if @carried_on(id, work) is some(was) {
    had = by_hand.shares(term, was)
    for i, night in by_hand.school_nights(term) {
      if night < @today { settings.push(SetNight { night, minutes: had[i] }) }
    }
  }

  settings.retain(it => work.start <= it.night < work.due)
  Work { ..work, set_nights: settings.sorted_by(it => it.night) }
}

// The work on the calendar, if `work` has the same start and subject.
fn Model.carried_on(self, id: Str, work: Work) -> Work? {
  was = try @calendar.get(id)?.details.work
  if was.start == work.start and was.subject_id == work.subject_id { was } else { none }
}

fn Model.has_reply_for(self, who: Person, id: Str) -> Bool {
  @asked.get(id) is some(asked) and asked.entry.teacher == who and asked.refusal is not none
}

fn Model.forget(edit self, id: Str) {
  _ = @calendar.swap_remove(id)
  _ = @asked.swap_remove(id)
}

pub fn Model.latest(self, id: Str) -> Entry? { @asked.get(id)?.entry else try @calendar.get(id) }
pub fn Model.term(self, id: Str) -> Term { @terms.get(id) else panic("no term is removed") }

// Leaves out the assignment `except`.
pub fn Model.works(self, term_id: Str, except: Str = "") -> List<Work> {
  var found = List<Work>()
  for id, entry in @calendar {
    if entry.term_id == term_id and id != except { found.push(entry.details.work) }
  }

  found
}

pub fn Model.groups_by_name(self) -> List<Group> { @groups.values().sorted_by(it => it.name[..]) }

fn Model.overloads(self, id: Str, entry: Entry) -> List<Overload> {
  (others, work) = (@works(entry.term_id, except: id), entry.details.work)
  keeps_subject = @calendar.get(id)?.details.work.subject_id == work.subject_id
  before = if keeps_subject { @works(entry.term_id) } else { others }
  by_hand.overloads(@term(entry.term_id), @groups_by_name(), before, others + [work])
}

fn Model.problem(self, id: Str, entry: Entry) -> Text? {
  work = entry.details.work
  if not @subjects.has(work.subject_id) { return "That subject has been removed." }
  (term, current) = (@term(entry.term_id), @calendar.get(id)?.details.work)
  problem =
    date_problem(term, @today, current, work) else try minutes_problem(term, @today, current, work)
  Text(problem.message)
}

fn minutes_problem(term: Term, today: Date, current: Work?, work: Work) -> Problem? {
  if current == work { return none }
  if work.set_nights.sum(it => Int(it.minutes)) > work.minutes { return :over_the_total }

  nights = by_hand.nights_for(term, work)
  set = nights.filter_map(night => by_hand.setting(work, night))
  if set.size == nights.size and set.sum() != work.minutes { return :under_the_total }

  was = current else return none
  gone = by_hand.school_nights(term).count(night => night < today)
  keeps_gone = by_hand.shares(term, work)[..gone] == by_hand.shares(term, was)[..gone]
  if work.start >= today or keeps_gone { none } else { :changes_the_past }
}

fn date_problem(term: Term, today: Date, current: Work?, work: Work) -> Problem? {
  if [work.start, work.due].any(day => day < term.first_day or day > term.last_day) {
    return :outside_term
  }

  if work.due <= work.start { return :due_too_soon }
  if by_hand.nights_for(term, work).is_empty() { return :no_nights }
  if current?.due != work.due and not by_hand.is_open(term, work.due, term.school_days) {
    return :no_school
  }

  match current {
    _ if work.start >= today => none
    some(was) if was.start == work.start => if work.subject_id != was.subject_id {
      :already_begun
    } else {
      none
    }
    else => :start_has_passed
  }
}

fn Model.could_be_term(self, id: Str, term: Term) -> Bool {
  @terms.all(
    (other_id, other) => other_id == id
      or other.last_day < term.first_day
      or term.last_day < other.first_day
  )
    and @works(id).all(work => {
      term.first_day <= work.start
        and work.due <= term.last_day
        and not by_hand.nights_for(term, work).is_empty()
    })
}

fn Model.has_subjects_of(self, group: Group) -> Bool {
  group.subject_ids.all(id => @subjects.has(id))
}

fn Model.is_waiting(self, seen: ShownRequest) -> Bool {
  @request(seen.id) == seen and seen.refusal is none
}

// What a waiting request is now for.
fn Model.from_today(self, id: Str, entry: Entry) -> Entry {
  var late = copy entry
  edit work = late.details.work
  if work.start < @today and @carried_on(id, work) is none { work.start = @today }
  @as_saved(id, late)
}

fn Model.has_run_out(self, entry: Entry) -> Bool {
  work = entry.details.work
  @subjects.has(work.subject_id)
    and work.start < @today
    and by_hand.nights_for(@term(entry.term_id), work).all(night => night < @today)
}

pub fn Model.request(self, id: Str) -> ShownRequest? {
  Asked { entry, reason, refusal } = try @asked.get(id)
  judged = if refusal is none { @from_today(id, entry) } else { entry }
  problem: Text? = if refusal is none and @has_run_out(entry) {
    "There's no school night left before it's due."
  } else {
    @problem(id, judged)
  }

  ShownRequest {
    id,
    teacher: entry.teacher.shown,
    term_id: entry.term_id,
    details: entry.details,
    subject: @subjects.get(entry.details.work.subject_id)?.name else "Removed subject",
    reason,
    refusal: refusal.map(text => ShownReply { id: "", text }),
    current: @calendar.get(id)?.details.work,
    moved: if problem is none and judged != entry { judged.details.work } else { none },
    overloads: if problem is none { @overloads(id, judged) } else { [] },
    problem,
  }
}

// The minutes are read off the calendar of a copy in which Cora has approved that request.
pub fn Model.waitlist(self, who: Person, term_id: Str) -> Waitlist {
  term = @term(term_id)
  var found = List<(Date, Pencilled)>()
  for id, asked in @asked {
    Entry { teacher, details, .. } = asked.entry
    if asked.entry.term_id != term_id or (who != teacher and who != :cora) { continue }
    var approved = copy self
    if not approved.apply(:cora, :approve(@request(id) else never), "") { continue }
    work = approved.calendar.get(id)?.details.work else never
    found.push(
      (
        details.work.start,
        Pencilled {
          id,
          teacher: teacher.shown,
          title: details.title,
          subject_id: work.subject_id,
          minutes: by_hand.shares(term, work),
        },
      )
    )
  }

  found.sort_by(((start, it)) => (start, it.title.lower_ascii(), it.id[..]))
  Waitlist { today: @today, nights: by_hand.school_nights(term), requests: found.map(it => it.1) }
}
