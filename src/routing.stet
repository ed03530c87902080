// Keeps each note with the adult who has the child on its day. Whatever can change that is saved
// through here, so the notes move in the same transaction.
import time { Date }
import ./child { Child }
import ./note { Note }
import ./rules
import ./state { School, State }

pub fn send(edit db: State, id: Str, draft: Note, now: Moment) {
  db.notes.insert(id, addressed(db, draft, now))
}

pub fn send_again(edit db: State, id: Str, changed: Note, now: Moment) {
  var sent = addressed(db, changed, now)
  if db.notes.get(id) is some(was) { sent.departures = note.departures_after(was, sent) }
  db.notes.put(id, sent)
}

fn addressed(db: State, draft: Note, now: Moment) -> Note {
  draft.sent_to(db.guardian_on(draft.child_id, draft.date), now)
}

pub fn save_child(edit db: State, id: Str, changed: Child, now: Moment) {
  claim rules.notes_follow_the_schedule(old db, db, db.today(now))

  db.children.put(id, Child { ..changed, revision: changed.revision + 1 })
  move_notes(edit db, db.today(now), now)
}

// A new time zone can turn yesterday back into today, and its notes may be out of date by then.
pub fn save_school(edit db: State, school: School, now: Moment) {
  claim rules.notes_follow_the_schedule(old db, db, db.today(now))

  db.school = school
  move_notes(edit db, db.today(now), now)
}

fn move_notes(edit db: State, today: Date, now: Moment) {
  claim rules.is_routed_from(db, today)
  claim rules.past_notes_stay_put(old db, db, today)

  ids = db.notes.all_by(it => it.day).from(today.day_number()).keys()
  prove every id in ids { db.notes.row(id) is some(row) and row.date >= today }
  for done, id in ids {
    invariant every other: Text { db.notes.row(other)?.date == (old db).notes.row(other)?.date }
    invariant every other: Text {
      if db.notes.row(other) is some(row) and row.date < today {
        identical(db.notes.row(other), (old db).notes.row(other))
      }
    }

    invariant every other: Text {
      if db.notes.row(other) is some(row) and row.date >= today {
        db.is_with_right_adult(row) or ids[done..].has(other)
      }
    }

    saved = db.notes.get(id) else continue
    if not db.is_with_right_adult(saved) { send_again(edit db, id, saved, now) }
  }
}
