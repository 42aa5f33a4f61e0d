// All that a teacher sees of one term.
import time { Date }
import ./grade { Group, Subject }
import ./load
import ./planner { Planner }
import ./term { Term }
import ./work { Work }

pub type Title = Text
  where not it.is_blank() and it.char_count() <= 80, "Enter a title of up to 80 characters."

// A teacher's reason for a request, or a coordinator's for declining it.
pub type Remark = Text
  where not it.is_blank() and it.char_count() <= 500, "Give a reason, in up to 500 characters."

// What a teacher enters for an assignment.
pub data Details { title: Title, work: Work }

pub data Assignment {
  key id: Text,
  details: Details,
  subject: Subject,
  teacher: Text,
  approver: Text?,
  is_mine: Bool,
  may_remove: Bool,
}

pub data ListedGroup { key id: Text, group: Group }
pub data ListedTerm { key id: Text, term: Term }

// The assignments are in the order of their start dates.
pub data Plan {
  term_id: Text,
  term: Term,
  today: Date,
  all_terms: List<ListedTerm>,
  subjects: List<Subject>,
  groups: List<ListedGroup>,
  assignments: List<Assignment>,
}

pub fn Plan.assignment(self, id: Str) -> Assignment? { @assignments.first_where(it => it.id == id) }

pub fn Plan.assignments_for(self, group: Group) -> List<Assignment> {
  @assignments.filter(it => group.takes(it.subject.id))
}

// A group's minutes for each of the term's nights.
pub data GroupLoad { key id: Text, group: Group, minutes: List<Int> }

pub fn Plan.loads(self) -> List<GroupLoad> {
  (works, nights) = (@assignments.map(it => it.details.work), @term.nights())
  @groups.map(it => GroupLoad {
    id: it.id,
    group: it.group,
    minutes: load.nightly(it.group, works, nights),
  })
}

// The planner for the assignment `id`, or for a new one.
pub fn Plan.planner(self, id: Text?) -> Planner {
  Planner(
    @term,
    @today,
    @groups.map(listed => listed.group),
    @assignments.filter(it => it.id != id).map(it => it.details.work),
    @assignments.first_where(it => it.id == id)?.details.work,
  )
}
