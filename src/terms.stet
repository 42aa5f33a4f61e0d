// The terms, each with its dates and its nightly limit. These exports are for coordinators.
import calls { Edit, Seen }
import time { Date }
import tzdata
import server/backend { Staff, Tx }
import ../share/plan { ListedTerm }
import ../share/term { Term }
import ../share/words
import ./access
import ./account
import ./state { SavedTerm, State }

// The earliest comes first.
pub fn all(db: State) -> List<ListedTerm> {
  terms = db.terms.all().to_list().map(((id, saved)) => ListedTerm { id, term: saved.term })
  terms.sorted_by(listed => listed.term.first_day)
}

pub fn get(db: State, id: Str) -> Term {
  db.terms.get(id)?.term else fail calls.not_found("That term has been removed.")
}

// The date at the school.
pub fn today(term: Term, now: Moment) -> Date {
  zone = tzdata.load(term.time_zone) else panic("a term is only saved with a known time zone")
  zone.to_local(now).date
}

export query list(_: Staff, db: State) -> List<ListedTerm> { all(db) }
export query one(_: Staff, db: State, id: Text) -> Term { get(db, id) }
export query time_zones(_: Staff, _db: State) -> List<Text> { tzdata.names() }

export mutation add(_: Staff, edit db: State, edit tx: Tx, new_term: Term) -> Text {
  id = tx.new_id()
  save(edit db, id, new_term)
  id
}

export mutation update(_: Staff, edit db: State, id: Text, change: Edit<Term>) -> Term {
  changed = change.over(get(db, id))
  save(edit db, id, changed)
  changed
}

export mutation remove(staff: Staff, edit db: State, seen: Seen<ListedTerm>) {
  id = seen.value.id
  seen.check_unchanged(ListedTerm { id, term: get(db, id) })
  if not db.assignments_in(id).is_empty() {
    fail calls.invalid("A term can't be removed while it has assignments.")
  }

  for opened in access.visible_requests(db, staff.id, staff.role) {
    invariant every key: Text {
      db.requests.row(key) is none or db.requests.row(key) == (old db).requests.row(key)
    }

    if opened.request.term_id == id { db.requests.remove(opened.id) }
  }

  db.terms.remove(id)
}

fn save(edit db: State, id: Str, wanted: Term) {
  if tzdata.load(wanted.time_zone) is none {
    fail calls.invalid("Choose a time zone from the list, such as Europe/London.")
  }

  for other in all(db) {
    if other.id != id and other.term.overlaps(wanted) {
      fail calls.invalid("Those dates overlap {other.term.name}.")
    }
  }

  check_nothing_is_stranded(db, id, wanted)
  db.terms.put(id, SavedTerm { term: wanted })
}

fn check_nothing_is_stranded(db: State, id: Str, wanted: Term) {
  for (_, saved) in db.assignments_in(id) {
    work = saved.details.work
    if wanted.has_nights_for(work) { continue }
    what = "{account.name_of(db, saved.teacher_id)}'s “{saved.details.title}”"
    dates = words.period(work.start, work.due)
    fail calls.invalid("That leaves no place for {what} ({dates}). Have it moved or removed first.")
  }
}
