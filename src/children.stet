// The list of children, which staff read and the office keeps.
import fields
import server/backend { Tx, User }
import ./access
import ./child { Child, Profile }
import ./state { State }

pub data ListedChild { key id: Text, name: Text, group: Text }

pub ListedChild is fields.Fields

export query list(user: User, db: State) -> List<ListedChild> {
  access.children(db, user)
    .map(((id, saved)) => ListedChild { id, name: saved.profile.name, group: saved.profile.group })
}

export mutation add(user: User, edit db: State, edit tx: Tx, profile: Profile) -> Text {
  access.check_office(user)
  id = tx.new_id()
  db.children.insert(id, Child { profile })
  id
}
