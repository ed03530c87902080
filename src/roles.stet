// Each account has one role, which is saved as its rank (`user.role`). An export that takes `Staff`
// in place of `User` refuses anyone below the office, including teachers.
import calls

// The gaps are for roles that are added later, since a saved rank can't change its meaning.
pub table Role | rank: Int | title: Str {
  guardian     | 0         | "Guardian"
  teacher      | 2         | "Teacher"
  office       | 4         | "Office"
  admin        | 8         | "Admin"
}

pub fn with_rank(rank: Int) -> Role {
  Role.all.filter(role => role.rank <= rank).max_by(role => role.rank) else :guardian
}

// Teachers, the office and admins are all staff.
pub fn is_staff(rank: Int) -> Bool { rank >= Role.teacher.rank }

pub fn is_office(rank: Int) -> Bool { rank >= Role.office.rank }

pub fn is_admin(rank: Int) -> Bool { rank >= Role.admin.rank }

// The rules and the code both ask those three, so only this would notice a mistake in one.
pub proof fn ranks_follow_roles(role: Role) {
  claim is_staff(role.rank) == (role is :teacher | :office | :admin)
  claim is_office(role.rank) == (role is :office | :admin)
  claim is_admin(role.rank) == (role is :admin)
}

pub fn check_admin(rank: Int) {
  if not is_admin(rank) { fail calls.forbidden("Only an admin can give out roles.") }
}
