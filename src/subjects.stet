// The subjects that the grade teaches. These exports are for coordinators.
import calls { Edit, Seen }
import unicode
import server/backend { Staff, Tx }
import ../share/grade { Color, Name, Subject }
import ./groups
import ./state { SavedSubject, State }

fn shown(id: Str, saved: SavedSubject) -> Subject {
  Subject { id, name: saved.name, color: saved.color }
}

pub fn all(db: State) -> List<Subject> {
  subjects = db.subjects.all().to_list().map(((id, saved)) => shown(id, saved))
  subjects.sorted_by(subject => unicode.name_key(subject.name))
}

pub fn get(db: State, id: Str) -> Subject {
  shown(id, db.subjects.get(id) else fail calls.not_found("That subject has been removed."))
}

export query list(_: Staff, db: State) -> List<Subject> { all(db) }

export mutation add(_: Staff, edit db: State, edit tx: Tx, name: Name) -> Text {
  id = tx.new_id()
  check_name_is_free(db, id, name)
  db.subjects.insert(id, SavedSubject { name, color: least_used_color(db) })
  id
}

export mutation rename(_: Staff, edit db: State, id: Text, change: Edit<Name>) -> Name {
  subject = get(db, id)
  name = change.over(subject.name)
  check_name_is_free(db, id, name)
  db.subjects.put(id, SavedSubject { name, color: subject.color })
  name
}

export mutation remove(_: Staff, edit db: State, seen: Seen<Subject>) {
  subject = get(db, seen.value.id)
  seen.check_unchanged(subject)
  if groups.all(db).first_where(listed => listed.group.takes(subject.id)) is some(taker) {
    fail calls.invalid("Take {subject.name} out of {taker.group.name} first.")
  }

  if db.assignments.count_by(it => it.subject, subject.id) > 0 {
    fail calls.invalid("{subject.name} can't be removed while it has assignments.")
  }

  db.subjects.remove(subject.id)
}

fn check_name_is_free(db: State, id: Str, name: Str) {
  for other in all(db) {
    if other.id != id and unicode.name_key(other.name) == unicode.name_key(name) {
      fail calls.invalid("There's already a subject called {other.name}.")
    }
  }
}

fn least_used_color(db: State) -> Color {
  used = db.subjects.all().values().map(subject => subject.color)
  var best: Color = 0
  for color in 1..grade.color_count {
    if used.count(it => it == color) < used.count(it => it == best) { best = color }
  }

  best
}
