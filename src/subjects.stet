// The subjects that the grade teaches. These exports are for coordinators.
import calls
import unicode
import server/backend { Staff, Tx }
import ../share/grade { Color, Name, Subject }
import ./state { SavedSubject, State }

export query list(_: Staff, db: State) -> List<Subject> { all(db) }

pub fn all(db: State) -> List<Subject> {
  subjects = db.subjects.all()
    .to_list()
    .map(((id, saved)) => { Subject { id, name: saved.name, color: saved.color } })

  subjects.sorted_by(subject => unicode.name_key(subject.name))
}

export mutation add(_: Staff, edit db: State, edit tx: Tx, name: Name) -> Text {
  id = tx.new_id()
  check_name_is_free(db, id, name)
  db.subjects.insert(id, SavedSubject { name, color: least_used_color(db) })
  id
}

fn check_name_is_free(db: State, id: Str, name: Str) {
  for other in all(db) {
    if other.id != id and unicode.name_key(other.name) == unicode.name_key(name) {
      fail calls.invalid("There's already a subject called {other.name}.")
    }
  }
}

fn least_used_color(db: State) -> Color {
  used = db.subjects.all().values().map(subject => subject.color)
  var best: Color = 0
  for color in 1..grade.color_count {
    if used.count(it => it == color) < used.count(it => it == best) { best = color }
  }

  best
}
