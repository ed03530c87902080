// The list of children, which staff read and the office keeps.
import calls { Edit }
import fields
import server/backend { Tx, User }
import ./access
import ./child { Child, ChildName, Label }
import ./routing
import ./state { State }

pub data Profile { name: ChildName, group: Label, has_left: Bool }

fn Profile.new(saved: Child) -> Profile {
  Profile { name: saved.name, group: saved.group, has_left: saved.has_left }
}

pub data ListedChild { key id: Text, name: Text, group: Text }

pub ListedChild is fields.Fields

export query list(user: User, db: State) -> List<ListedChild> {
  access.children(db, user)
    .map(((id, saved)) => ListedChild { id, name: saved.name, group: saved.group })
}

export query get(user: User, db: State, id: Text) -> Profile {
  Profile(access.child_for_office(db, user, id))
}

export mutation add(
  user: User,
  edit db: State,
  edit tx: Tx,
  name: ChildName,
  group: Label,
) -> Text {
  access.check_office(user)
  id = tx.new_id()
  routing.save_child(edit db, id, Child { name, group }, tx.now)
  id
}

export mutation update(
  user: User,
  edit db: State,
  edit tx: Tx,
  id: Text,
  change: Edit<Profile>,
) -> Profile {
  saved = access.child_for_office(db, user, id)
  typed = change.over(Profile(saved))
  routing.save_child(
    edit db,
    id,
    Child { ..saved, name: typed.name, group: typed.group, has_left: typed.has_left },
    tx.now,
  )

  typed
}
