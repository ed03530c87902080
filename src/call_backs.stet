// The calls back, which the follow-up list has under "Tell them it's off". Someone whom the office
// told about a note has to be told again if it's withdrawn, or is no longer for that day.
import calls { Seen }
import time { Date }
import server/backend { User }
import ../share/day_part { DayPart }
import ./access
import ./attention
import ./note { Kind, Note, Words }
import ./roles { Role }
import ./state { State }

// A note that the office passed on for `when` is off. `told` is what they recorded each time, and
// `now_for` is none if it was withdrawn.
pub data CallBack {
  note_id: Text,
  round: Int,
  child: Text,
  kind: Kind,
  when: DayPart,
  told: List<Words>,
  text: Text,
  now_for: DayPart?,
}

pub fn list(db: State, user: User, today: Date) -> List<CallBack> {
  claim succeeds == (user.role >= Role.teacher.rank)
  claim if succeeds { are_right(db, user, today, result) }

  passed_on = access.passed_on_notes(db, user, today)
  rows = passed_on.flat_map(((id, saved)) => of_note(db, id, saved, today))
  rows.sorted_by(it => (it.when.order(), it.note_id[..]))
}

fn of_note(db: State, id: Str, saved: Note, today: Date) -> List<CallBack> {
  claim every when: DayPart {
    if is_due_a_call(saved, when, today) { result.any(it => it.note_id == id and it.when == when) }
  }

  claim every row in result {
    row.note_id == id and is_true_to_its_note(db, saved, today, row)
  }

  saved.told.keys().filter(when => saved.needs_call_back(when, today)).map(when => CallBack {
    note_id: id,
    round: saved.round,
    child: db.child_name(saved.child_id),
    kind: saved.kind,
    when,
    told: saved.told.get(when) else [],
    text: saved.text,
    now_for: if saved.is_withdrawn { none } else { saved.when() },
  })
}

// Records that those who were told about the note for `when` know that it's off. `seen` is the
// note's round, since it may have been passed on to someone else in a later one.
pub fn mark_told(edit db: State, user: User, id: Str, seen: Seen<Int>, when: DayPart, now: Moment) {
  saved = access.note_as_the_office_saw_it(db, user, id, seen)
  if not saved.needs_call_back(when, db.today(now)) {
    fail calls.invalid("This has already been dealt with.")
  }

  db.notes.put(id, saved.called_back(user.id, when, now))
}

// ## What the claims mean
// These don't use the code that picks the rows, so that one slip can't change both.

// The office and the author have a row for each coming part of a day that a note was passed on for
// and is off for, with what the office recorded, its words and what became of it. There are no
// other rows.
pub spec fn are_right(db: State, user: User, today: Date, rows: [CallBack]) -> Bool {
  every id: Text {
    every when: DayPart {
      if db.notes.row(id) is some(saved)
          and attention.is_to_follow_up(user, saved)
          and is_due_a_call(saved, when, today) {
        rows.any(it => it.note_id == id and it.when == when)
      }
    }
  }
    and every row in rows {
      db.notes.row(row.note_id) is some(saved)
        and attention.is_to_follow_up(user, saved)
        and is_true_to_its_note(db, saved, today, row)
    }
}

spec fn is_due_a_call(saved: Note, when: DayPart, today: Date) -> Bool {
  saved.told.has(when)
    and when.date >= today
    and not (saved.when() == when and not saved.is_withdrawn)
}

spec fn is_true_to_its_note(db: State, saved: Note, today: Date, row: CallBack) -> Bool {
  is_due_a_call(saved, row.when, today)
    and saved.told.get(row.when) == row.told
    and row.child == db.child_name(saved.child_id)
    and row.text == saved.text
    and if saved.is_withdrawn { row.now_for is none } else { row.now_for == saved.when() }
}
