// Each account has one role, which is saved as its rank (`user.role`). An export that takes `Staff`
// in place of `User` refuses anyone but a coordinator.
pub table Role | label: Str {
  teacher      | "Teacher"
  coordinator  | "Coordinator"
}

// The gap is for roles that are added later, since a saved rank can't change its meaning.
pub table Role.rank(self) -> Int {
  :teacher     => 0
  :coordinator => 5
}

pub fn is_coordinator(rank: Int) -> Bool { rank >= Role.coordinator.rank() }

claim not is_coordinator(Role.teacher.rank())

pub fn with_rank(rank: Int) -> Role {
  if is_coordinator(rank) { :coordinator } else { :teacher }
}
