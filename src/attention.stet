// The notes that someone at school has to follow up. The office gets all of them, and a teacher
// gets their own. A note stays here until it's dealt with, however long ago its day was.
import calls { Seen }
import time { Date }
import server/backend { Now, Tx, User }
import ./access
import ./board { Summary }
import ./note { Kind, Note, Words }
import ./roles { Role }
import ./state { State }

// A note that the office passed on for `date` is off. `told` is what they recorded each time.
pub data CallBack {
  note_id: Text,
  round: Int,
  child: Text,
  kind: Kind,
  date: Date,
  told: List<Words>,
}

// `due` are unacknowledged notes for today or earlier, and `coming` are those for later.
pub data Attention {
  call_backs: List<CallBack>,
  flagged: List<Summary>,
  due: List<Summary>,
  coming: List<Summary>,
  replied: List<Summary>,
}

export query list(user: User, db: State, now: Now) -> Attention {
  claim if user.role >= Role.teacher.rank and db.is_valid() { succeeds }

  // Each note that hasn't been dealt with is on the office's list and its author's. It's flagged
  // unless its adult can open it.
  claim if succeeds {
    every id: Text {
      if db.notes.row(id) is some(saved)
          and is_outstanding(saved)
          and is_to_follow_up(user, saved) {
        if not can_be_opened(db, saved) {
          result.flagged.any(it => it.id == id)
        } else if saved.date <= db.today(now) {
          result.due.any(it => it.id == id)
        } else {
          result.coming.any(it => it.id == id)
        }
      }
    }
  }

  // No other note is flagged.
  claim if succeeds {
    every listed in result.flagged {
      db.notes.row(listed.id) is some(saved)
        and is_outstanding(saved)
        and not can_be_opened(db, saved)
    }
  }

  // A new reply is pointed out to the office and the note's author, unless it's from their family.
  claim if succeeds {
    every key: (Text, Text) {
      if db.unread.row(key) is not none and db.notes.row(key.0) is some(saved) {
        if is_to_follow_up(user, saved) and is_another_familys(db, user, saved) {
          result.replied.any(it => it.id == key.0)
        }
      }
    }
  }

  claim if succeeds {
    every listed in result.replied {
      db.notes.row(listed.id) is some(saved)
        and is_to_follow_up(user, saved)
        and is_another_familys(db, user, saved)
    }
  }

  today = db.today(now)
  open = access.open_notes(db, user).map(((id, saved)) => board.summarize(db, user, id, saved))
  replied = access.notes_with_unread_replies(db, user)
  prove every (id, saved) in replied { board.summarize(db, user, id, saved) succeeds }
  Attention {
    call_backs: [],
    flagged: open.filter(it => it.status is not :waiting),
    due: open.filter(it => it.status is :waiting and it.date <= today),
    coming: open.filter(it => it.status is :waiting and it.date > today),
    replied: replied.map(((id, saved)) => board.summarize(db, user, id, saved)),
  }
}

// These say what the list is for. They share nothing with the code that builds it.
spec fn is_outstanding(saved: Note) -> Bool {
  saved.acknowledged_by is none and not saved.is_withdrawn and not saved.is_passed_on
}

spec fn is_to_follow_up(user: User, saved: Note) -> Bool {
  user.role >= Role.office.rank or saved.author_id == user.id
}

spec fn is_another_familys(db: State, user: User, saved: Note) -> Bool {
  db.children.row(saved.child_id) is some(about)
    and not about.guardians.has(user.id)
    and db.is_unrelated(user.id, saved.child_id)
}

spec fn can_be_opened(db: State, saved: Note) -> Bool {
  saved.recipient_id is some(id)
    and db.people.row(id) is some(person)
    and person.has_joined
    and not person.is_disabled
    and db.children.row(saved.child_id) is some(about)
    and about.guardians.get(id)?.is_current == true
}

// Records that the office got the message through some other way. `seen` is the note's round.
export mutation pass_on(
  user: User,
  edit db: State,
  edit tx: Tx,
  id: Text,
  seen: Seen<Int>,
  how: Words,
) {
  access.check_office(user)
  saved = access.note_for_staff(db, user, id)
  seen.check_unchanged(saved.round, message: "This note has just changed or moved. Check it again.")
  if not saved.is_open() { fail calls.invalid("This note has already been dealt with.") }

  event = note.Event.passed_on(user.id, how)
  db.notes.put(id, Note { ..saved.recording(event, tx.now), is_passed_on: true })
}
