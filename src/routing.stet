// Keeps each note with the adult who has the child in its part of the day. Whatever can change that
// is saved through here, so the notes move in the same transaction.
import time { Date }
import ../share/day_part { DayPart }
import ./child { Child }
import ./note { Departure, Note }
import ./rules
import ./state { School, State }

pub fn send(edit db: State, id: Str, draft: Note, now: Moment) {
  db.notes.insert(id, addressed(db, draft, now))
}

pub fn send_again(edit db: State, id: Str, changed: Note, now: Moment) {
  var sent = addressed(db, changed, now)
  if db.notes.get(id) is some(was) { sent.departures = note.departures_after(was, sent) }
  db.notes.put(id, sent)
}

fn addressed(db: State, draft: Note, now: Moment) -> Note {
  draft.sent_to(db.guardian_for(draft.child_id, draft.when()), now)
}

pub fn save_child(edit db: State, id: Str, changed: Child, now: Moment) {
  claim rules.notes_follow_the_schedule(old db, db, db.today(now))

  // These say all that it does, so that the rules' proofs needn't follow the loop for each route.
  claim identical(db, State { ..old db, children: db.children, notes: db.notes })
  claim db.children.differs_only_at((old db).children, id)
  claim db.children.row(id) is some(saved)
    and identical(saved, Child { ..changed, revision: saved.revision })
  claim every note_id: Text {
    is_kept_or_moved(db, (old db).notes.row(note_id), db.notes.row(note_id), db.today(now))
  }

  claim rules.departures_are_recorded(old db, db)

  db.children.put(id, Child { ..changed, revision: changed.revision + 1 })
  move_notes(edit db, db.today(now), now)
}

// A new time zone can turn yesterday back into today, and its notes may be out of date by then.
pub fn save_school(edit db: State, school: School, now: Moment) {
  claim rules.notes_follow_the_schedule(old db, db, db.today(now))

  // Like save_child's, these say all that it does.
  claim identical(db, State { ..old db, school, children: db.children, notes: db.notes })
  claim every id: Text {
    keeps_the_past((old db).children.row(id), db.children.row(id), db.today(now))
  }

  claim every id: Text {
    is_kept_or_moved(db, (old db).notes.row(id), db.notes.row(id), db.today(now))
  }

  claim rules.departures_are_recorded(old db, db)

  db.school = school
  reopen_days(edit db, db.today(now))
  move_notes(edit db, db.today(now), now)
}

// A day that had passed when a pattern began follows that pattern, once it's coming again.
fn reopen_days(edit db: State, today: Date) {
  claim identical(db, State { ..old db, children: db.children })
  claim every id: Text {
    keeps_the_past((old db).children.row(id), db.children.row(id), today)
  }

  for id in db.children.all().keys() {
    invariant every other: Text {
      keeps_the_past((old db).children.row(other), db.children.row(other), today)
    }

    var saved = db.children.get(id) else continue
    if saved.days_before_pattern.any((date, _) => date >= today) {
      saved.days_before_pattern.retain((date, _) => date < today)
      db.children.put(id, Child { ..saved, revision: saved.revision + 1 })
    }
  }
}

// A child's record is as it was, but for what an earlier pattern said about `today` or later.
spec fn keeps_the_past(before: Child?, after: Child?, today: Date) -> Bool {
  (some(was), some(now)) = (before, after) else return before is none and after is none
  identical(now, Child {
    ..was,
    days_before_pattern: now.days_before_pattern,
    revision: now.revision,
  })
    and every date: Date {
      if date < today {
        now.days_before_pattern.get(date) == was.days_before_pattern.get(date)
      }
    }
}

fn move_notes(edit db: State, today: Date, now: Moment) {
  claim rules.is_routed_from(db, today)
  claim rules.past_notes_stay_put(old db, db, today)
  claim identical(db, State { ..old db, notes: db.notes })
  claim every id: Text {
    is_kept_or_moved(db, (old db).notes.row(id), db.notes.row(id), today)
  }

  ids = db.notes.all_by(it => it.day).from(today.day_number()).keys()
  prove every id in ids { db.notes.row(id) is some(row) and row.date >= today }
  for done, id in ids {
    invariant every other: Text {
      is_kept_or_moved(old db, (old db).notes.row(other), db.notes.row(other), today)
    }

    invariant every other: Text {
      if db.notes.row(other) is some(row) and row.date >= today {
        db.is_with_right_adult(row) or ids[done..].has(other)
      }
    }

    saved = db.notes.get(id) else continue
    if not db.is_with_right_adult(saved) { send_again(edit db, id, saved, now) }
  }
}

// A note is left alone, unless it's coming and with the wrong adult. It then goes to the right one.
spec fn is_kept_or_moved(db: State, before: Note?, after: Note?, today: Date) -> Bool {
  if identical(before, after) { return true }
  (some(was), some(sent)) = (before, after) else return false
  adult = db.guardian_for(was.child_id, was.when())
  was.date >= today
    and not was.is_withdrawn
    and was.recipient_id != adult
    and is_next_round(was, sent, adult)
}

spec fn is_next_round(was: Note, sent: Note, adult: Text?) -> Bool {
  left = Departure { cause: :schedule_changed, round: sent.round }
  (sent.child_id, sent.author_id, sent.when()) == (was.child_id, was.author_id, was.when())
    and (sent.kind, sent.text, sent.is_withdrawn) == (was.kind, was.text, was.is_withdrawn)
    and sent.recipient_id == adult
    and sent.round == was.round + 1
    and sent.acknowledged_by is none
    and not sent.is_passed_on
    and identical(sent.told, was.told)
    and every key: (Text, DayPart) {
      if sent.is_addressed_to(key.0, key.1) {
        not sent.departures.has(key)
      } else if was.is_addressed_to(key.0, key.1) {
        sent.departures.get(key) == left
      } else {
        sent.departures.get(key) == was.departures.get(key)
      }
    }
}
