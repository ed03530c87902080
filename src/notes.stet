// What staff do to notes.
import calls { Edit, Seen }
import time { Date }
import server/backend { Tx, User }
import ../share/day_part { Part }
import ./access
import ./note { Kind, Note, Words }
import ./notices { Notice }
import ./routing
import ./state { State }

pub data Content { date: Date, part: Part, kind: Kind, text: Words }

pub fn Content.new(saved: Note) -> Content {
  Content { date: saved.date, part: saved.part, kind: saved.kind, text: saved.text }
}

// A mistyped year would otherwise hide a note until long after it mattered.
const max_days_ahead = 366

fn check_date(date: Date, today: Date) {
  if date < today { fail calls.invalid("That day has already passed.") }

  if time.days_between(today, date) > max_days_ahead {
    fail calls.invalid("Choose a day within the next year.")
  }
}

// Each child gets a note of their own, and this returns their ids.
export mutation post(
  user: User,
  edit db: State,
  edit tx: Tx,
  child_ids: List<Text>,
  content: Content,
) -> List<Text> {
  access.check_staff(user)
  check_date(content.date, db.today(tx.now))
  if child_ids.is_empty() { fail calls.invalid("Choose at least one child.") }

  Content { date, part, kind, text } = content
  var ids = List<Text>()
  for child_id in Set.of(child_ids) {
    invariant every other: Text {
      if (old db).notes.row(other) is not none {
        identical(db.notes.row(other), (old db).notes.row(other))
      }
    }

    about = access.child_for_staff(db, user, child_id)
    if about.has_left { fail calls.invalid("{about.name} has left the school.") }

    id = tx.new_id()
    routing.send(edit db, id, Note { child_id, author_id: user.id, date, part, kind, text }, tx.now)
    ids.push(id)
  }

  ids
}

// A guardian who acknowledged the old words is asked again. Saving it as it was asks nobody.
export mutation update(
  user: User,
  edit db: State,
  edit tx: Tx,
  id: Text,
  change: Edit<Content>,
) -> Content {
  saved = access.note_to_manage(db, user, id)
  today = db.today(tx.now)
  if saved.is_withdrawn { fail calls.invalid("This note has been withdrawn.") }
  if saved.date < today {
    fail calls.invalid("This note's day has passed. Write a new one.")
  }

  typed = change.over(Content(saved))
  check_date(typed.date, today)
  if typed != Content(saved) {
    Content { date, part, kind, text } = typed
    routing.send_again(
      edit db,
      id,
      Note { ..saved.recording(:edited(user.id), tx.now), date, part, kind, text },
      tx.now,
    )
  }

  typed
}

export mutation withdraw(user: User, edit db: State, edit tx: Tx, id: Text, seen: Seen<Content>) {
  saved = access.note_to_manage(db, user, id)
  if saved.is_withdrawn { return }
  seen.check_unchanged(Content(saved))
  db.notes.put(id, Note { ..saved.recording(:withdrawn(user.id), tx.now), is_withdrawn: true })

  // Whoever has a note may be counting on it, whether or not they've acknowledged it.
  if saved.recipient_id is some(guardian_id) and saved.date >= db.today(tx.now) {
    notices.queue(edit tx, Notice { note_id: id, guardian_id, occasion: :withdrawn })
  }
}
