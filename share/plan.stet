// All that a teacher sees of one term.
import time { Date }
import ./grade { Group, Subject }
import ./load { Change, HeavyNight, Overload }
import ./planner { Placed, Planner }
import ./term { Term }
import ./work { Work }

pub type Title = Text
  where not it.is_blank() and it.char_count() <= 80, "Enter a title of up to 80 characters."

// A teacher's reason for a request, or a coordinator's for declining it.
pub type Remark = Text
  where not it.is_blank() and it.char_count() <= 500, "Give a reason, in up to 500 characters."

// A coordinator's reason for declining. The id tells it from an earlier one in the same words.
pub data ShownReply { id: Text, text: Text }

// What a teacher enters for an assignment.
pub data Details { title: Title, work: Work }

pub data Assignment {
  key id: Text,
  details: Details,
  subject: Subject,
  teacher: Text,
  approver: Text?,
  is_mine: Bool,
  may_remove: Bool,
}

pub data ListedGroup { key id: Text, group: Group }
pub data ListedTerm { key id: Text, term: Term }

// The assignments are in the order of their start dates.
pub data Plan {
  term_id: Text,
  term: Term,
  today: Date,
  all_terms: List<ListedTerm>,
  subjects: List<Subject>,
  groups: List<ListedGroup>,
  assignments: List<Assignment>,
}

pub fn Plan.assignment(self, id: Str) -> Assignment? { @assignments.first_where(it => it.id == id) }

pub fn Plan.assignments_for(self, group: Group) -> List<Assignment> {
  @assignments.filter(it => group.takes(it.subject.id))
}

pub data Part { assignment: Assignment, minutes: Int }

// The work that the group of this name has on `night`, apart from the assignment `id`.
pub fn Plan.others_on(self, night: Date, group_name: Str, id: Text?) -> List<Part> {
  nights = @term.nights()
  position = nights.find(night) else return []
  listed = @groups.first_where(it => it.group.name == group_name) else return []
  @assignments_for(listed.group)
    .filter(it => it.id != id and it.details.work.covers(night))
    .map(it => Part { assignment: it, minutes: it.details.work.spread(nights)[position] })
    .filter(part => part.minutes > 0)
}

// A group's minutes for each of the term's nights.
pub data GroupLoad { key id: Text, group: Group, minutes: List<Int> }

pub fn Plan.loads(self) -> List<GroupLoad> {
  claim result.size == @groups.size
  claim every g, charted in result {
    charted.id == @groups[g].id
      and identical(charted.group, @groups[g].group)
      and charted.minutes.size == @term.nights().size
      and every i, minutes in charted.minutes {
        minutes == load.minutes_on(
          charted.group,
          @assignments.map(it => it.details.work),
          @term.nights(),
          i,
        )
      }
  }

  works = @assignments.map(it => it.details.work)
  minutes = load.nightly_for_each(@groups.map(it => it.group), works, @term.nights())
  List.filled_by(@groups.size, g => GroupLoad {
    id: @groups[g].id,
    group: @groups[g].group,
    minutes: minutes[g],
  })
}

// Returns the groups that would have a night over the limit if the term became `changed`, where
// that night is heavier or further over than it is now. A lost night's minutes go to the others.
pub fn Plan.overloads_under(self, changed: Term) -> List<Overload> {
  (old_nights, old_loads, nights) = (@term.nights(), @loads(), changed.nights())
  lowered_by = max(0, Int(@term.nightly_limit) - changed.nightly_limit)

  var found = List<Overload>()
  for g, charted in Plan { ..self, term: changed }.loads() {
    var heavy = List<HeavyNight>()
    for i, night in nights {
      minutes = charted.minutes[i]
      before = if old_nights.find(night) is some(at) { old_loads[g].minutes[at] } else { 0 }
      if minutes > changed.nightly_limit and minutes + lowered_by > before {
        heavy.push(HeavyNight { night, minutes })
      }
    }

    if heavy.is_empty() { continue }
    group = charted.group
    found.push(Overload { group: group.name, students: group.students, nights: heavy })
  }

  found
}

// The planner for the assignment `id`, or for a new one.
pub fn Plan.planner(self, id: Text?) -> Planner {
  spec all = @assignments.map(it => Placed { id: it.id, work: it.details.work })
  claim result.is_for(@term, @today, @groups.map(it => it.group), all, id)

  placed = @assignments.map(it => Placed { id: it.id, work: it.details.work })
  Planner(@term, @today, @groups.map(it => it.group), placed, id)
}

// The editor's warning is just what would happen to the charts if the assignment `id` became
// `work`. For a new subject, those are the charts without that assignment.
pub proof fn warns_of_what_would_happen(plan: Plan, id: Text?, work: Work) {
  spec groups = plan.groups.map(it => it.group)
  spec others = plan.assignments.filter(it => it.id != id).map(it => it.details.work)
  spec all = plan.assignments.map(it => it.details.work)
  spec change = Change {
    nights: plan.term.nights(),
    limit: plan.term.nightly_limit,
    before: load.baseline(others, all, plan.planner(id).current?.subject_id, work),
    after: others + [work],
  }

  claim change.is_told_by(plan.planner(id).room.overloads(work), groups)

  places_the_same_work(plan.assignments, id)
  load.names_every_overload(plan.planner(id).room, change, groups, others, all, work)
}

proof fn places_the_same_work(assignments: [Assignment], id: Text?) {
  spec placed = assignments.map(it => Placed { id: it.id, work: it.details.work })
  claim placed.map(it => it.work) == assignments.map(it => it.details.work)
  claim placed.filter(it => it.id != id).map(it => it.work)
    == assignments.filter(it => it.id != id).map(it => it.details.work)

  if assignments.size > 0 {
    places_the_same_work(assignments[..assignments.size - 1], id)
  }
}
