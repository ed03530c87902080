// Who may see and do what. Queries and mutations get their rows from these functions, and don't
// test the user themselves.
import calls
import server/backend { User }
import ./child { Child }
import ./roles
import ./state { State }

pub fn check_staff(user: User) {
  if not roles.is_staff(user.role) { fail calls.forbidden("That's only for the school's staff.") }
}

pub fn check_office(user: User) {
  if not roles.is_office(user.role) { fail calls.forbidden("That's only for the office.") }
}

// ## Children

pub fn children(db: State, user: User) -> List<(Text, Child)> {
  check_staff(user)
  db.children.all().to_list()
}

pub fn child_for_staff(db: State, user: User, id: Str) -> Child {
  check_staff(user)
  db.children.get(id) else fail calls.not_found("There's no such child.")
}

pub fn child_for_office(db: State, user: User, id: Str) -> Child {
  check_office(user)
  child_for_staff(db, user, id)
}
