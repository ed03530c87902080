// Each child's pattern and swapped days, which the office keeps.
import calls { Edit }
import server/backend { User }
import ./access
import ./child { Pattern }
import ./guardians
import ./state { State }

export query pattern(user: User, db: State, child_id: Text) -> Pattern {
  access.child_for_office(db, user, child_id).pattern
}

export mutation set_pattern(
  user: User,
  edit db: State,
  child_id: Text,
  change: Edit<Pattern>,
) -> Pattern {
  var saved = access.child_for_office(db, user, child_id)
  typed = change.over(saved.pattern)
  for day in typed {
    if day is some(guardian_id) { _ = guardians.current(saved, guardian_id) }
  }

  saved.pattern = typed
  db.children.put(child_id, saved)
  typed
}
