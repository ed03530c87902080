// What staff do to notes.
import calls
import time { Date }
import server/backend { Tx, User }
import ./access
import ./note { Kind, Note, Words }
import ./routing
import ./state { State }

pub data Content { date: Date, kind: Kind, text: Words }

// A mistyped year would otherwise hide a note until long after it mattered.
const max_days_ahead = 366

fn check_date(date: Date, today: Date) {
  if date < today { fail calls.invalid("That day has already passed.") }

  if time.days_between(today, date) > max_days_ahead {
    fail calls.invalid("Choose a day within the next year.")
  }
}

// Each child gets a note of their own, and this returns their ids.
export mutation post(
  user: User,
  edit db: State,
  edit tx: Tx,
  child_ids: List<Text>,
  content: Content,
) -> List<Text> {
  access.check_staff(user)
  check_date(content.date, db.today(tx.now))
  if child_ids.is_empty() { fail calls.invalid("Choose at least one child.") }

  Content { date, kind, text } = content
  var ids = List<Text>()
  for child_id in Set.of(child_ids) {
    invariant every other: Text {
      if (old db).notes.row(other) is not none {
        identical(db.notes.row(other), (old db).notes.row(other))
      }
    }

    about = access.child_for_staff(db, user, child_id)
    if about.has_left { fail calls.invalid("{about.name} has left the school.") }

    id = tx.new_id()
    routing.send(edit db, id, Note { child_id, author_id: user.id, date, kind, text }, tx.now)
    ids.push(id)
  }

  ids
}
