// The notes that someone at school has to follow up. The office gets all of them, and a teacher
// gets their own. A note stays here until it's dealt with, however long ago its day was.
import calls { Seen }
import time { Date }
import server/backend { Now, Tx, User }
import ../share/day_part { DayPart }
import ./access
import ./board { Summary }
import ./call_backs { CallBack }
import ./note { Note, Words }
import ./roles { Role }
import ./state { State }
import ./status

// An unacknowledged note is in `coming` until it's `due`.
pub data Attention {
  call_backs: List<CallBack>,
  flagged: List<Summary>,
  due: List<Summary>,
  coming: List<Summary>,
  replied: List<Summary>,
}

export query list(user: User, db: State, now: Now) -> Attention {
  claim if user.role >= Role.teacher.rank and db.is_valid() { succeeds }

  // Each note that hasn't been dealt with is on the office's list and its author's. It's flagged
  // unless its adult can open it.
  claim if succeeds {
    every id: Text {
      if db.notes.row(id) is some(saved)
          and is_outstanding(saved)
          and is_to_follow_up(user, saved) {
        if not can_be_opened(db, saved) {
          result.flagged.any(it => it.id == id)
        } else if is_due(saved.when(), db.today(now)) {
          result.due.any(it => it.id == id)
        } else {
          result.coming.any(it => it.id == id)
        }
      }
    }
  }

  // No other note is flagged.
  claim if succeeds {
    every listed in result.flagged {
      db.notes.row(listed.id) is some(saved)
        and is_outstanding(saved)
        and not can_be_opened(db, saved)
    }
  }

  // A new reply is pointed out to the office and the note's author, unless it's from their family.
  claim if succeeds {
    every key: (Text, Text) {
      if db.unread.row(key) is not none and db.notes.row(key.0) is some(saved) {
        if is_to_follow_up(user, saved) and is_another_familys(db, user, saved) {
          result.replied.any(it => it.id == key.0)
        }
      }
    }
  }

  claim if succeeds {
    every listed in result.replied {
      db.notes.row(listed.id) is some(saved)
        and is_to_follow_up(user, saved)
        and is_another_familys(db, user, saved)
    }
  }

  claim if succeeds {
    call_backs.are_right(db, user, db.today(now), result.call_backs)
  }

  claim if succeeds {
    board.have_their_own_replies(db, user, result.flagged)
      and board.have_their_own_replies(db, user, result.due)
      and board.have_their_own_replies(db, user, result.coming)
      and board.have_their_own_replies(db, user, result.replied)
  }

  today = db.today(now)
  summaries = summarize_each(db, user, access.open_notes(db, user))
  open = summaries.sorted_by(it => it.when().order())
  flagged = open.filter(it => it.status is not :waiting)
  due = open.filter(it => it.status is :waiting and days_until_due(it.when(), today) <= 0)
  coming = open.filter(it => it.status is :waiting and days_until_due(it.when(), today) > 0)
  prove every listed in flagged {
    db.notes.row(listed.id) is some(saved)
      and is_outstanding(saved)
      and not can_be_opened(db, saved)
  }

  unread = access.notes_with_unread_replies(db, user)
  replied = summarize_each(db, user, unread).sorted_by(it => it.when().order())
  prove every listed in replied {
    db.notes.row(listed.id) is some(saved)
      and is_to_follow_up(user, saved)
      and is_another_familys(db, user, saved)
  }

  Attention {
    call_backs: call_backs.list(db, user, today),
    flagged: board.with_replies(db, user, flagged),
    due: board.with_replies(db, user, due),
    coming: board.with_replies(db, user, coming),
    replied: board.with_replies(db, user, replied),
  }
}

fn summarize_each(db: State, user: User, rows: [(Text, Note)]) -> List<Summary> {
  claim if user.role >= Role.teacher.rank
      and every (_, saved) in rows { db.children.row(saved.child_id) is not none } {
    succeeds
  }

  claim if succeeds {
    every (id, saved) in rows { result.any(it => is_summary_of(db, id, saved, it)) }
      and every listed in result {
        any (id, saved) in rows { is_summary_of(db, id, saved, listed) }
      }
  }

  rows.map(((id, saved)) => board.summarize(db, user, id, saved))
}

spec fn is_summary_of(db: State, id: Str, saved: Note, listed: Summary) -> Bool {
  listed.id == id and listed.when() == saved.when() and listed.status == status.of(db, saved)
}

// A morning is too late to pack a bag, so its notes are due on the last weekday before.
fn days_until_due(when: DayPart, today: Date) -> Int {
  claim (result <= 0) == is_due(when, today)

  days_early = match (when.part, when.date.weekday()) {
    (:after_school, _) => 0
    (:before_school, 1) => 3  // Monday
    (:before_school, 7) => 2  // Sunday
    (:before_school, _) => 1
  }

  spec last_weekday = when.date.day_number() - days_early
  prove if when.part is :before_school {
    not is_weekend(last_weekday)
      and every day in last_weekday + 1..when.date.day_number() { is_weekend(day) }
  }

  time.days_between(today, when.date) - days_early
}

// These say what the list is for. They share nothing with the code that builds it.
spec fn is_outstanding(saved: Note) -> Bool {
  saved.acknowledged_by is none and not saved.is_withdrawn and not saved.is_passed_on
}

// A morning's note is due once no weekday is left between today and its day.
spec fn is_due(when: DayPart, today: Date) -> Bool {
  if when.part is :after_school { return when.date <= today }
  every day in today.day_number() + 1..when.date.day_number() { is_weekend(day) }
}

// Day 2, which is January 3, 1970, was a Saturday.
spec fn is_weekend(day_number: Int) -> Bool { (day_number - 2).floor_mod(7) < 2 }

pub spec fn is_to_follow_up(user: User, saved: Note) -> Bool {
  user.role >= Role.office.rank or saved.author_id == user.id
}

spec fn is_another_familys(db: State, user: User, saved: Note) -> Bool {
  db.children.row(saved.child_id) is some(about)
    and not about.guardians.has(user.id)
    and db.is_unrelated(user.id, saved.child_id)
}

spec fn can_be_opened(db: State, saved: Note) -> Bool {
  saved.recipient_id is some(id)
    and db.people.row(id) is some(person)
    and person.has_joined
    and not person.is_disabled
    and db.children.row(saved.child_id) is some(about)
    and about.guardians.get(id)?.is_current == true
}

// Records that the office got the message through some other way. `seen` is the note's round.
export mutation pass_on(
  user: User,
  edit db: State,
  edit tx: Tx,
  id: Text,
  seen: Seen<Int>,
  how: Words,
) {
  saved = access.note_as_the_office_saw_it(db, user, id, seen)
  if not saved.is_open() { fail calls.invalid("This note has already been dealt with.") }

  db.notes.put(id, saved.passed_on(user.id, how, tx.now))
}

// An export's address comes from its file, so this one stays here for pages that already call it.
export mutation mark_told(
  user: User,
  edit db: State,
  edit tx: Tx,
  id: Text,
  seen: Seen<Int>,
  when: DayPart,
) {
  call_backs.mark_told(edit db, user, id, seen, when, tx.now)
}
