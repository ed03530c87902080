// The list of children, which staff read and the office keeps.
import calls { Edit }
import fields
import server/backend { Now, Tx, User }
import ../share/day_part { DayPart }
import ../share/fortnight
import ./access
import ./child { Child, ChildName, Label }
import ./routing
import ./state { State }

pub data Profile { name: ChildName, group: Label, has_left: Bool }

fn Profile.new(saved: Child) -> Profile {
  Profile { name: saved.name, group: saved.group, has_left: saved.has_left }
}

pub data ListedChild {
  key id: Text,
  name: Text,
  group: Text,
  has_left: Bool,
  adult: Text?,  // The name of whoever has them at the time that was asked for.
  is_reachable: Bool,
  uncovered_days: Int,  // How many days have nobody, in the two weeks from then.
}

pub ListedChild is fields.Fields

// Lists the children by name, with who has each one `when` it says, or else after school today.
export query list(user: User, db: State, now: Now, when: DayPart?) -> List<ListedChild> {
  asked = when else DayPart { date: db.today(now), part: :after_school }
  coming_days = fortnight.dates_from(asked.date, fortnight.days)
  listed = access.children(db, user).map(((id, saved)) => {
    adult_id = saved.guardian_for(asked)
    ListedChild {
      id,
      name: saved.name,
      group: saved.group_name(),
      has_left: saved.has_left,
      adult: adult_id.map(it => db.name_of(it)),
      is_reachable: adult_id is some(person_id) and db.can_sign_in(person_id),
      uncovered_days: coming_days.count(it => saved.guardian_on(it) is none),
    }
  })

  listed.sorted_by(it => it.name[..])
}

export query get(user: User, db: State, id: Text) -> Profile {
  Profile(access.child_for_office(db, user, id))
}

export mutation add(
  user: User,
  edit db: State,
  edit tx: Tx,
  name: ChildName,
  group: Label,
) -> Text {
  access.check_office(user)
  id = tx.new_id()
  if db.children.has(id) { panic("a new id is already a child's") }
  routing.save_child(edit db, id, Child { name, group }, tx.now)
  id
}

export mutation update(
  user: User,
  edit db: State,
  edit tx: Tx,
  id: Text,
  change: Edit<Profile>,
) -> Profile {
  saved = access.child_for_office(db, user, id)
  typed = change.over(Profile(saved))
  routing.save_child(
    edit db,
    id,
    Child { ..saved, name: typed.name, group: typed.group, has_left: typed.has_left },
    tx.now,
  )

  typed
}
