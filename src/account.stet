// Signing in, and a user's own account. Nobody joins by themselves: people.stet invites them.
import time { Date }
import server/backend { Now, Password, Session, User }
import ./access
import ./roles
import ./state { database, State }

pub type UserName = state.UserName

// Who is signed in, and so which screens and buttons to offer them.
pub data Me {
  name: Text,
  school: Text,
  today: Date,
  should_set_zone: Bool,
  has_children: Bool,
  is_staff: Bool,
  is_office: Bool,
  is_admin: Bool,
}

export query me(user: User, db: State, now: Now) -> Me {
  Me {
    name: db.name_of(user.id),
    school: db.school.name,
    today: db.today(now),
    should_set_zone: roles.is_office(user.role) and db.school.zone is none,
    has_children: not access.own_children(db, user).is_empty(),
    is_staff: roles.is_staff(user.role),
    is_office: roles.is_office(user.role),
    is_admin: roles.is_admin(user.role),
  }
}

export mutation sign_in(edit session: Session, email: Text, password: Password) by anyone {
  safe to repeat

  backend.sign_in(edit session, email, password, database)
}

export mutation change_password(
  edit session: Session,
  user: User,
  old_password: Password,
  new_password: Password,
) {
  backend.change_password(edit session, user, old_password, new_password, database, (_, _) => {})
}
