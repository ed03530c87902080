// The school's name, and the time zone that says when its days begin.
import calls { Edit }
import text_search
import tzdata
import server/backend { Tx, User }
import ./access
import ./routing
import ./state { School, State }

pub data Settings { name: state.UserName, zone: Text? }

fn Settings.new(school: School) -> Settings { Settings { name: school.name, zone: school.zone } }

export query get(user: User, db: State) -> Settings {
  access.check_office(user)
  Settings(db.school)
}

export query find_zones(user: User, words: Text) -> List<Text> {
  access.check_office(user)
  wanted = words.trim().replace(" ", "_")
  var found = tzdata.names().filter(name => text_search.contains(name, wanted))
  found.truncate(50)
  found
}

export mutation update(
  user: User,
  edit db: State,
  edit tx: Tx,
  change: Edit<Settings>,
) -> Settings {
  access.check_office(user)
  typed = change.over(Settings(db.school))
  if tzdata.load(typed.zone else "") is none {
    fail calls.invalid("Choose the school's time zone from the list.")
  }

  routing.save_school(edit db, School { name: typed.name, zone: typed.zone }, tx.now)
  typed
}
