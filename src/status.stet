// Where a note stands, as staff see it. This is worked out each time, so it can't go stale.
import ./access
import ./note { Note }
import ./state { State }

pub type Status = nobody | unreachable | waiting | acknowledged | passed_on | withdrawn

pub fn of(db: State, saved: Note) -> Status {
  // The school is never left waiting for someone who can't sign in and open the note.
  claim if result is :waiting {
    saved.recipient_id is some(id)
      and db.people.row(id) is some(person)
      and person.has_joined
      and not person.is_disabled
      and access.has_note(db, id, saved)
  }

  // Nor is it told that a note is acknowledged, unless the adult who has it now said so.
  claim if result is :acknowledged {
    saved.recipient_id is some(id) and saved.acknowledged_by == id
  }

  // Any other note that hasn't been dealt with is flagged.
  claim if saved.acknowledged_by is none and not saved.is_withdrawn and not saved.is_passed_on {
    result is :waiting | :nobody | :unreachable
  }

  if saved.is_withdrawn { return :withdrawn }
  if saved.acknowledged_by is not none { return :acknowledged }
  if saved.is_passed_on { return :passed_on }
  recipient_id = saved.recipient_id else return :nobody
  if db.can_sign_in(recipient_id) and access.has_note(db, recipient_id, saved) {
    :waiting
  } else {
    :unreachable
  }
}
