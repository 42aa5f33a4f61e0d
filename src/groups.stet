// The combinations of subjects that students take. These exports are for coordinators.
import calls { Edit, Seen }
import unicode
import server/backend { Now, Staff, Tx }
import ../share/grade { Group }
import ../share/outlook { Outlook }
import ../share/plan { ListedGroup }
import ./state { SavedGroup, State }
import ./terms

pub fn all(db: State) -> List<ListedGroup> {
  claim result.size == db.groups.size()
  claim every listed in result { db.groups.row(listed.id)?.group == listed.group }
  claim every id: Text {
    if db.groups.row(id) is some(saved) { result.has(ListedGroup { id, group: saved.group }) }
  }

  groups = db.groups.all().to_list().map(((id, saved)) => ListedGroup { id, group: saved.group })
  groups.sorted_by(listed => unicode.name_key(listed.group.name))
}

fn get(db: State, id: Str) -> Group {
  db.groups.get(id)?.group else fail calls.not_found("That group has been removed.")
}

export query list(_: Staff, db: State) -> List<ListedGroup> { all(db) }

// The terms that haven't ended, earliest first.
export query outlooks(_: Staff, db: State, now: Now) -> List<Outlook> {
  terms.all(db).filter_map(listed => {
    today = terms.today(listed.term, now)
    if today > listed.term.last_day { return none }
    Outlook { term_id: listed.id, term: listed.term, today, works: db.works_in(listed.id) }
  })
}

export mutation add(_: Staff, edit db: State, edit tx: Tx, group: Group) {
  save(edit db, tx.new_id(), group)
}

export mutation update(_: Staff, edit db: State, id: Text, change: Edit<Group>) -> Group {
  changed = change.over(get(db, id))
  save(edit db, id, changed)
  changed
}

export mutation remove(_: Staff, edit db: State, seen: Seen<ListedGroup>) {
  id = seen.value.id
  seen.check_unchanged(ListedGroup { id, group: get(db, id) })
  db.groups.remove(id)
}

fn save(edit db: State, id: Str, group: Group) {
  if not group.subject_ids.all(subject_id => db.subjects.has(subject_id)) {
    fail calls.invalid("One of those subjects has been removed.")
  }

  for other in all(db) {
    if other.id != id and unicode.name_key(other.group.name) == unicode.name_key(group.name) {
      fail calls.invalid("There's already a group called {other.group.name}.")
    }
  }

  db.groups.put(id, SavedGroup { group })
}
