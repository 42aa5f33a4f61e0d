// The lemmas that lead from the saved rows to the planner, and back.
part of placing

proof fn places_the_same_work(rows: [(Text, SavedAssignment)], id: Str) {
  spec placed = rows.map(row => Placed { id: row.0, work: row.1.details.work })
  claim placed.map(it => it.work) == rows.map(row => row.1.details.work)
  claim placed.filter(it => it.id != id).map(it => it.work)
    == rows.filter(row => row.0 != id).map(row => row.1.details.work)

  if rows.size > 0 { places_the_same_work(rows[..rows.size - 1], id) }
}

proof fn lists_every_group(db: State, all: [ListedGroup], change: Change) {
  require every listed in all { db.groups.row(listed.id)?.group == listed.group }
  require every id: Text {
    if db.groups.row(id) is some(saved) { all.has(ListedGroup { id, group: saved.group }) }
  }

  claim db.spares_every_group(change)
    == (every group in all.map(it => it.group) { not change.overloads(group) })
}

// Saving work that there's room for overloads nobody.
pub proof fn saving_overloads_nobody(before: State, after: State, id: Str, saved: SavedAssignment) {
  require has_room(before, saved.term_id, id, saved.details.work)
  require after.assignments.differs_only_at(before.assignments, id)
  require after.assignments.row(id) == saved
  require identical(after.terms, before.terms) and identical(after.groups, before.groups)
  claim rules.overloads_nobody(before, after, saved.term_id)

  (term_id, work) = (saved.term_id, saved.details.work)
  term = before.terms.row(term_id)?.term else return
  foreseen = change_of(before, term, term_id, id, work)
  made = Change { ..foreseen, before: before.saved_work(term_id), after: after.saved_work(term_id) }
  leaves_other_work(before, after, term_id, id)
  prove every group: Group {
    every i in 0..made.nights.size {
      if made.pushes_over(group, i) { foreseen.pushes_over(group, i) }
    }
  } by {
    load_is_own_plus_others(after, id, saved, group, made.nights, i)
    others_are_no_more(before, term_id, id, group, made.nights, i)
  }

  prove every group: Group {
    if made.overloads(group) { foreseen.overloads(group) }
  }
}

// If there's room for work with a new subject, then all of its nights are within the limit.
pub proof fn new_subject_is_within_limit(
  before: State,
  after: State,
  id: Str,
  saved: SavedAssignment,
) {
  require has_room(before, saved.term_id, id, saved.details.work)
  require after.assignments.differs_only_at(before.assignments, id)
  require after.assignments.row(id) == saved
  require identical(after.terms, before.terms) and identical(after.groups, before.groups)
  claim before.assignments.row(id)?.details.work.subject_id == saved.details.work.subject_id
    or rules.is_within_limit(after, saved.term_id, saved.details.work)

  (term_id, work) = (saved.term_id, saved.details.work)
  if before.assignments.row(id)?.details.work.subject_id == work.subject_id { return }
  term = before.terms.row(term_id)?.term else return
  (foreseen, nights) = (change_of(before, term, term_id, id, work), term.nights())
  leaves_other_work(before, after, term_id, id)
  prove every group: Group {
    every i in 0..nights.size {
      if group.takes(work.subject_id) and work.share_on(nights, i) > 0 {
        foreseen.pushes_over(group, i)
          == (load.minutes_on(group, after.saved_work(term_id), nights, i) > term.nightly_limit)
      }
    }
  } by {
    load_is_own_plus_others(after, id, saved, group, nights, i)
  }
}

pub proof fn allowed_work_keeps_past_and_invariants(
  before: State,
  after: State,
  now: Moment,
  term_id: Str,
  id: Str,
  work: Work,
) {
  require could_be_placed(before, now, term_id, id, work)
  require identical(after.terms, before.terms)
  claim rules.is_in_time(before, after, now, term_id, id, work)
  claim adds_to_no_gone_night(before, now, term_id, id, work)
  claim meets_the_invariants(before, term_id, work)

  term = before.terms.row(term_id)?.term else return
  allowed_work_adds_to_no_gone_night(
    term,
    terms.today(term, now),
    current_work(before, term_id, id),
    work,
  )
}

pub proof fn a_new_title_keeps_limit_and_past(before: State, after: State, now: Moment, id: Str) {
  require before.assignments.row(id) is some(was)
    and after.assignments.row(id) is some(saved)
    and (saved.term_id == was.term_id and saved.details.work == was.details.work)
    and before.terms.row(was.term_id) is not none
  require after.assignments.differs_only_at(before.assignments, id)
  require identical(after.terms, before.terms)
  claim after.assignments.row(id) is some(saved)
    and keeps_limit_and_past(before, after, now, saved.term_id, id)

  (some(was), some(saved)) = (before.assignments.row(id), after.assignments.row(id)) else return
  term = before.terms.row(was.term_id)?.term else return
  nights = term.nights()
  leaves_other_work(before, after, was.term_id, id)
  prove every group: Group {
    every i in 0..nights.size {
      load.minutes_on(group, after.saved_work(was.term_id), nights, i)
        == load.minutes_on(group, before.saved_work(was.term_id), nights, i)
    }
  } by {
    load_is_own_plus_others(before, id, was, group, nights, i)
    load_is_own_plus_others(after, id, saved, group, nights, i)
  }
}

proof fn leaves_other_work(before: State, after: State, term_id: Str, id: Str) {
  require after.assignments.differs_only_at(before.assignments, id)
  claim other_work(after, term_id, id) == other_work(before, term_id, id)

  (old_rows, new_rows) = (other_rows(before, term_id, id), other_rows(after, term_id, id))
  prove every row in old_rows { after.assignments.row(row.0) == row.1 }
  prove every row in old_rows { after.assignments.entries().has(row) }
  prove every row in old_rows { new_rows.has(row) }
  prove every row in new_rows { before.assignments.row(row.0) == row.1 }
  prove every row in new_rows { before.assignments.entries().has(row) }
  prove every row in new_rows { old_rows.has(row) }
  same_members_sorted(old_rows, new_rows, (a, b) => a.0 < b.0)
}

spec fn other_rows(db: State, term_id: Str, id: Str) -> List<(Text, SavedAssignment)> {
  claim every j in 0..result.size {
    every i in 0..j { result[i].0 < result[j].0 }
  }

  rows = db.assignments.entries().filter(row => row.1.term_id == term_id)
  prove every j in 0..rows.size {
    every i in 0..j { rows[i].0 < rows[j].0 }
  }

  rows.filter(row => row.0 != id)
}

// A night's load is one assignment's share, and that of all the others.
proof fn load_is_own_plus_others(
  db: State,
  id: Str,
  saved: SavedAssignment,
  group: Group,
  nights: [Date],
  i: Int,
) {
  require db.assignments.row(id) == saved
  claim load.minutes_on(group, db.saved_work(saved.term_id), nights, i)
    == load.minutes_on(group, other_work(db, saved.term_id, id) + [saved.details.work], nights, i)

  rows = db.assignments.entries().filter(row => row.1.term_id == saved.term_id)
  own = rows.filter(row => row.0 == id)
  prove db.assignments.entries().has((id, saved))
  prove own.has((id, saved))
  prove every j in 0..own.size {
    every k in 0..j { own[k].0 < own[j].0 }
  }

  prove if own.size > 1 { own[0].0 < own[1].0 }
  prove own.size == 1 and own[0].1 == saved
  prove rows.sum(row => load.minutes_from(row.1.details.work, group, nights, i))
    == rows
        .filter(row => row.0 != id)
        .sum(row => load.minutes_from(row.1.details.work, group, nights, i))
      + own.sum(row => load.minutes_from(row.1.details.work, group, nights, i))
}

proof fn others_are_no_more(
  db: State,
  term_id: Str,
  id: Str,
  group: Group,
  nights: [Date],
  i: Int,
) {
  claim load.minutes_on(group, other_work(db, term_id, id), nights, i)
    <= load.minutes_on(group, db.saved_work(term_id), nights, i)

  rows = db.assignments.entries().filter(row => row.1.term_id == term_id)
  prove rows
      .filter(row => row.0 != id)
      .sum(row => load.minutes_from(row.1.details.work, group, nights, i))
    <= rows.sum(row => load.minutes_from(row.1.details.work, group, nights, i))
}

// Two planners that were given the same assignments, in any order, are the same.
proof fn judge_alike(
  page: Planner,
  server: Planner,
  all: [Group],
  shown: [Placed],
  saved: [Placed],
  edited: Text?,
  id: Str,
) {
  require page.is_for(server.term, server.today, all, shown, edited)
  require server.is_for(server.term, server.today, all, saved, id)
  require is_permutation(shown, saved)
  require every a in saved {
    every b in saved { a.id != b.id or a.work == b.work }
  }

  require edited == id or (edited is none and every it in saved { it.id != id })
  claim identical(page, server)

  filter_same(shown, it => it.id != edited, it => it.id != id)
  permutation_filter(shown, saved, it => it.id != id)
  permutation_map(shown, saved, it => it.work)
  permutation_map(shown.filter(it => it.id != id), saved.filter(it => it.id != id), it => it.work)
  load.order_is_ignored(
    page.room,
    server.room,
    server.term.nightly_limit,
    all,
    shown.filter(it => it.id != edited).map(it => it.work),
    shown.map(it => it.work),
    saved.filter(it => it.id != id).map(it => it.work),
    saved.map(it => it.work),
  )
}
