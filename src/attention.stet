// The notes that someone at school has to follow up. The office gets all of them, and a teacher
// gets their own. A note stays here until it's dealt with, however long ago its day was.
import calls { Seen }
import server/backend { Now, Tx, User }
import ./access
import ./board { Summary }
import ./note { Note, Words }
import ./state { State }

// `due` are unacknowledged notes for today or earlier, and `coming` are those for later.
pub data Attention {
  flagged: List<Summary>,
  due: List<Summary>,
  coming: List<Summary>,
  replied: List<Summary>,
}

export query list(user: User, db: State, now: Now) -> Attention {
  today = db.today(now)
  open = access.open_notes(db, user).map(((id, saved)) => board.summarize(db, user, id, saved))
  Attention {
    flagged: open.filter(it => it.status is not :waiting),
    due: open.filter(it => it.status is :waiting and it.date <= today),
    coming: open.filter(it => it.status is :waiting and it.date > today),
    replied: access.notes_with_unread_replies(db, user)
      .map(((id, saved)) => board.summarize(db, user, id, saved)),
  }
}

// Records that the office got the message through some other way. `seen` is the note's round.
export mutation pass_on(
  user: User,
  edit db: State,
  edit tx: Tx,
  id: Text,
  seen: Seen<Int>,
  how: Words,
) {
  access.check_office(user)
  saved = access.note_for_staff(db, user, id)
  seen.check_unchanged(saved.round, message: "This note has just changed or moved. Check it again.")
  if not saved.is_open() { fail calls.invalid("This note has already been dealt with.") }

  event = note.Event.passed_on(user.id, how)
  db.notes.put(id, Note { ..saved.recording(event, tx.now), is_passed_on: true })
}
