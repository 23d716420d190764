// Each account has one role, which is saved as its rank (`user.role`). An export that takes `Staff`
// in place of `User` refuses anyone who isn't at least a teacher.
import calls

pub type Role = parent | teacher | head_teacher

// The gap is for roles that are added later, since a saved rank can't change its meaning.
pub table Role.rank(self) -> Int {
  :parent       => 0
  :teacher      => 1
  :head_teacher => 5
}

pub fn with_rank(rank: Int) -> Role {
  Role.all.filter(role => role.rank() <= rank).max_by(role => role.rank()) else :parent
}

pub fn is_teacher(rank: Int) -> Bool {
  claim result == is_staff(rank)

  rank >= Role.teacher.rank()
}

// What the claims mean by a teacher, who may be a head teacher. It has the rank that's saved in
// their accounts, and doesn't go by the table, so that a slip there fails a proof.
pub spec fn is_staff(rank: Int) -> Bool { rank >= 1 }

pub fn check_at_least(rank: Int, least: Role) {
  if rank < least.rank() { fail calls.forbidden("You aren't allowed to do that.") }
}
