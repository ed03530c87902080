// The notes that someone at school has to follow up. The office gets all of them, and a teacher
// gets their own. A note stays here until it's dealt with, however long ago its day was.
import calls { Seen }
import time { Date }
import server/backend { Now, Tx, User }
import ../share/day_part { DayPart }
import ./access
import ./board { Summary }
import ./call_backs { CallBack }
import ./note { Note, Words }
import ./roles { Role }
import ./state { State }

// An unacknowledged note is in `coming` until it's `due`.
pub data Attention {
  call_backs: List<CallBack>,
  flagged: List<Summary>,
  due: List<Summary>,
  coming: List<Summary>,
  replied: List<Summary>,
}

export query list(user: User, db: State, now: Now) -> Attention {
  claim if user.role >= Role.teacher.rank and db.is_valid() { succeeds }
  claim if succeeds { has_each_outstanding_note(db, user, db.today(now), result) }
  claim if succeeds { are_all_out_of_reach(db, result.flagged) }
  claim if succeeds { has_each_new_reply(db, user, result.replied) }
  claim if succeeds { are_all_theirs_to_answer(db, user, result.replied) }
  claim if succeeds {
    call_backs.are_right(db, user, db.today(now), result.call_backs)
  }

  claim if succeeds {
    board.have_their_own_replies(db, user, result.flagged)
      and board.have_their_own_replies(db, user, result.due)
      and board.have_their_own_replies(db, user, result.coming)
      and board.have_their_own_replies(db, user, result.replied)
  }

  today = db.today(now)
  open = board.rows_for(db, user, access.open_notes(db, user))
  Attention {
    call_backs: call_backs.list(db, user, today),
    flagged: open.filter(it => group_of(it, today) is :flagged),
    due: open.filter(it => group_of(it, today) is :due),
    coming: open.filter(it => group_of(it, today) is :coming),
    replied: board.rows_for(db, user, access.notes_with_unread_replies(db, user)),
  }
}

type Group = flagged | due | coming

fn group_of(open: Summary, today: Date) -> Group {
  if open.status is not :waiting { return :flagged }
  if days_until_due(open.when(), today) <= 0 { :due } else { :coming }
}

// A morning is too late to pack a bag, so its notes are due on the last weekday before.
fn days_until_due(when: DayPart, today: Date) -> Int {
  claim (result <= 0) == is_due(when, today)

  days_early = match (when.part, when.date.weekday()) {
    (:after_school, _) => 0
    (:before_school, 1) => 3  // Monday
    (:before_school, 7) => 2  // Sunday
    (:before_school, _) => 1
  }

  spec last_weekday = when.date.day_number() - days_early
  prove if when.part is :before_school {
    not is_weekend(last_weekday)
      and every day in last_weekday + 1..when.date.day_number() { is_weekend(day) }
  }

  time.days_between(today, when.date) - days_early
}

// Records that the office got the message through some other way. `seen` is the note's round.
export mutation pass_on(
  user: User,
  edit db: State,
  edit tx: Tx,
  id: Text,
  seen: Seen<Int>,
  how: Words,
) {
  saved = access.note_as_the_office_saw_it(db, user, id, seen)
  if not saved.is_open() { fail calls.invalid("This note has already been dealt with.") }

  db.notes.put(id, saved.passed_on(user.id, how, tx.now))
}

// An export's address comes from its file, so this one stays here for pages that already call it.
export mutation mark_told(
  user: User,
  edit db: State,
  edit tx: Tx,
  id: Text,
  seen: Seen<Int>,
  when: DayPart,
) {
  call_backs.mark_told(edit db, user, id, seen, when, tx.now)
}

// ## What the claims mean
// These share nothing with the code that builds the list, so that one slip can't change both.

// Each note that hasn't been dealt with is on the office's list and its author's. It's flagged
// unless its adult can open it.
spec fn has_each_outstanding_note(db: State, user: User, today: Date, listed: Attention) -> Bool {
  every id: Text {
    if db.notes.row(id) is some(saved) and is_outstanding(saved) and is_to_follow_up(user, saved) {
      if not can_be_opened(db, saved) {
        has_note(listed.flagged, id)
      } else if is_due(saved.when(), today) {
        has_note(listed.due, id)
      } else {
        has_note(listed.coming, id)
      }
    }
  }
}

// No other note is flagged.
spec fn are_all_out_of_reach(db: State, flagged: [Summary]) -> Bool {
  every row in flagged {
    db.notes.row(row.id) is some(saved) and is_outstanding(saved) and not can_be_opened(db, saved)
  }
}

// A new reply is pointed out to the office and the note's author, unless it's from their family.
spec fn has_each_new_reply(db: State, user: User, replied: [Summary]) -> Bool {
  every key: (Text, Text) {
    if db.unread.row(key) is not none and db.notes.row(key.0) is some(saved) {
      if is_to_follow_up(user, saved) and is_another_familys(db, user, saved) {
        has_note(replied, key.0)
      }
    }
  }
}

// It's pointed out to nobody else.
spec fn are_all_theirs_to_answer(db: State, user: User, replied: [Summary]) -> Bool {
  every row in replied {
    db.notes.row(row.id) is some(saved)
      and is_to_follow_up(user, saved)
      and is_another_familys(db, user, saved)
  }
}

spec fn has_note(rows: [Summary], id: Str) -> Bool { rows.any(it => it.id == id) }

spec fn is_outstanding(saved: Note) -> Bool {
  saved.acknowledged_by is none and not saved.is_withdrawn and not saved.is_passed_on
}

// A morning's note is due once no weekday is left between today and its day.
spec fn is_due(when: DayPart, today: Date) -> Bool {
  if when.part is :after_school { return when.date <= today }
  every day in today.day_number() + 1..when.date.day_number() { is_weekend(day) }
}

// Day 2, which is January 3, 1970, was a Saturday.
spec fn is_weekend(day_number: Int) -> Bool { (day_number - 2).floor_mod(7) < 2 }

pub spec fn is_to_follow_up(user: User, saved: Note) -> Bool {
  user.role >= Role.office.rank or saved.author_id == user.id
}

spec fn is_another_familys(db: State, user: User, saved: Note) -> Bool {
  db.children.row(saved.child_id) is some(about)
    and not about.guardians.has(user.id)
    and db.is_unrelated(user.id, saved.child_id)
}

spec fn can_be_opened(db: State, saved: Note) -> Bool {
  saved.recipient_id is some(id)
    and db.people.row(id) is some(person)
    and person.has_joined
    and not person.is_disabled
    and db.children.row(saved.child_id) is some(about)
    and about.guardians.get(id)?.is_current == true
}
