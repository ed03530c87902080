// The rules about notes, guardians and replies that `State.rules` holds every change to. Each
// compares the data `before` and `after` the change.
import time { Date }
import ../share/day_part { DayPart }
import ./access
import ./child { Child }
import ./note { Note }
import ./roles
import ./state { State }

pub fn notes_go_to_the_right_adult(before: State, after: State) -> Bool {
  after.notes.all_new_values(
    before.notes,
    saved => (saved.child_id, saved.when(), saved.recipient_id),
    ((child_id, when, recipient_id)) => recipient_id == after.guardian_for(child_id, when),
  )
}

pub fn notes_follow_the_schedule(before: State, after: State, today: Date) -> Bool {
  has_same_schedules(before, after) or coming_notes_are_right(after, today)
}

pub fn has_same_schedules(before: State, after: State) -> Bool {
  after.school == before.school and after.children.all_changes(before.children, (_, _, _) => false)
}

fn coming_notes_are_right(db: State, today: Date) -> Bool {
  claim result == is_routed_from(db, today)

  coming = db.notes.all_by(it => it.day).from(today.day_number()).keys()
  prove every id in coming { db.notes.row(id) is some(saved) and saved.date >= today }
  coming.all(id => db.notes.get(id) is some(saved) and db.is_with_right_adult(saved))
}

// Every note for `today` or later is with the adult who has the child then.
pub spec fn is_routed_from(db: State, today: Date) -> Bool {
  every id: Text {
    if db.notes.row(id) is some(saved) and saved.date >= today { db.is_with_right_adult(saved) }
  }
}

pub fn past_notes_stay_put(before: State, after: State, today: Date) -> Bool {
  after.notes.all_changes(before.notes, (_, old_note, new_note) => match (old_note, new_note) {
    (some(was), some(now)) => asks_the_same(was, now) or (was.date >= today and now.date >= today)
    (none, some(now)) => now.date >= today
    (_, none) => true
  })
}

pub fn changed_notes_start_afresh(before: State, after: State) -> Bool {
  after.notes.all_changes(before.notes, (_, old_note, new_note) => {
    (some(was), some(now)) = (old_note, new_note) else return true
    if now.round == was.round { return asks_the_same(was, now) }
    now.round > was.round and now.acknowledged_by is none and not now.is_passed_on
  })
}

// Nobody is asked again, or emailed again, for a note that still asks the same of them.
pub fn only_changed_notes_start_afresh(before: State, after: State) -> Bool {
  after.notes.all_changes(before.notes, (_, old_note, new_note) => {
    (some(was), some(now)) = (old_note, new_note) else return true
    now.round == was.round or not asks_the_same(was, now)
  })
}

// An acknowledgment stands until the next round, and so does the office's having passed a note on.
pub fn acknowledgments_last(before: State, after: State) -> Bool {
  after.notes.all_changes(before.notes, (_, old_note, new_note) => {
    (some(was), some(now)) = (old_note, new_note) else return true
    if now.round != was.round { return true }
    (was.acknowledged_by is none or now.acknowledged_by == was.acknowledged_by)
      and (now.is_passed_on or not was.is_passed_on)
  })
}

// A note that leaves an adult or a part of a day records both, and whether its day or part changed.
pub fn departures_are_recorded(before: State, after: State) -> Bool {
  after.notes.all_changes(before.notes, (_, old_note, new_note) => {
    (some(was), some(now)) = (old_note, new_note) else return true
    id = was.recipient_id else return true
    if now.recipient_id == id and now.when() == was.when() { return true }
    now.departures.get((id, was.when())) is some(left)
      and left.round == now.round
      and (left.cause is :day_changed) == (now.when() != was.when())
  })
}

// Nothing but the note's coming back to that adult and day changes a departure, and then it goes.
pub fn departures_last(before: State, after: State) -> Bool {
  after.notes.all_changes(before.notes, (_, old_note, new_note) => {
    (some(was), some(now)) = (old_note, new_note) else return true
    was.departures.all((key, left) => {
      if was.is_addressed_to(key.0, key.1) { return true }
      if now.is_addressed_to(key.0, key.1) { return not now.departures.has(key) }
      now.departures.get(key) == left
    })
  })
}

// A departure tells its adult that there was a note, so nobody has one unless that note left them.
pub fn departures_are_real(before: State, after: State) -> Bool {
  after.notes.all_changes(before.notes, (_, old_note, new_note) => {
    now = new_note else return true
    was = old_note else return now.departures.is_empty()
    now.departures.all((key, left) => {
      was.departures.get(key) == left
        or (was.is_addressed_to(key.0, key.1) and not now.is_addressed_to(key.0, key.1))
    })
  })
}

pub fn only_the_recipient_acknowledges(before: State, after: State, user_id: Str) -> Bool {
  after.notes.all_changes(before.notes, (_, old_note, new_note) => {
    now = new_note else return true
    if now.acknowledged_by is none { return true }
    was = old_note else return false
    now.acknowledged_by == was.acknowledged_by
      or (now.acknowledged_by == user_id and access.has_note(before, user_id, was))
  })
}

pub fn only_staff_post(before: State, after: State, user_id: Str, is_staff: Bool) -> Bool {
  after.notes.all_new_values(
    before.notes,
    saved => saved.author_id,
    id => is_staff and id == user_id,
  )
}

pub fn only_its_author_or_the_office_edits(
  before: State,
  after: State,
  user_id: Str,
  rank: Int,
) -> Bool {
  after.notes.all_changes(before.notes, (_, old_note, new_note) => {
    (some(was), some(now)) = (old_note, new_note) else return true
    is_unchanged = says_the_same(was, now)
      and was.author_id == now.author_id
      and was.is_withdrawn == now.is_withdrawn
    is_unchanged or roles.is_office(rank) or (roles.is_staff(rank) and was.author_id == user_id)
  })
}

pub fn nothing_is_passed_on(before: State, after: State) -> Bool {
  after.notes.all_new_values(before.notes, saved => saved.is_passed_on, is_set => not is_set)
}

// Passing a note on records its day. Only the office changes that record, and a day only goes from
// it when the note is off for that day and its history says who called back.
pub fn calls_are_remembered(before: State, after: State, user_id: Str, is_office: Bool) -> Bool {
  after.notes.all_changes(before.notes, (_, old_note, new_note) => {
    now = new_note else return true
    was = old_note else return now.told.is_empty()
    if now.is_passed_on and not was.is_passed_on and not now.told.has(now.when()) { return false }
    if not is_office { return now.told == was.told }
    was.told.all((when, _) => now.told.has(when) or is_called_back(now, user_id, when))
  })
}

fn is_called_back(saved: Note, user_id: Str, when: DayPart) -> Bool {
  (saved.is_withdrawn or saved.when() != when)
    and saved.history.last()?.event == note.Event.called_back(user_id, when)
}

// Its child and its author decide who may read its replies, so those never change.
pub fn notes_are_kept(before: State, after: State) -> Bool {
  after.notes.all_changes(before.notes, (_, old_note, new_note) => {
    was = old_note else return true
    new_note is some(now) and now.child_id == was.child_id and now.author_id == was.author_id
  })
}

// A note that came back after being withdrawn would have missed any swaps in between. All that
// can happen to one is that the office calls someone back.
pub fn withdrawn_notes_stay_put(before: State, after: State) -> Bool {
  after.notes.all_changes(before.notes, (_, old_note, new_note) => {
    was = old_note else return true
    if not was.is_withdrawn { return true }
    new_note is some(now)
      and now == Note { ..was, history: now.history, told: now.told }
      and now.told.size < was.told.size
  })
}

// Today's morning goes by last night. A new child had nobody then, and no adult who stays a child's
// guardian gains or loses it.
pub fn last_night_stays_put(before: State, after: State, today: Date) -> Bool {
  eve = today.plus_days(-1) else return true
  after.children.all_changes(before.children, (_, old_child, new_child) => {
    now = new_child else return true
    was = old_child else return now.guardian_on(eve) is none
    (had, has) = (was.guardian_on(eve), now.guardian_on(eve))
    had == has or not (is_guardian_in(now, had) or is_guardian_in(was, has))
  })
}

fn is_guardian_in(record: Child, adult: Text?) -> Bool {
  adult is some(id) and record.has_guardian(id)
}

// Staff are kept from a family's replies by their place on that record, so it has to last.
pub fn guardians_stay_on_record(before: State, after: State) -> Bool {
  after.children.all_changes(before.children, (_, old_child, new_child) => {
    was = old_child else return true
    new_child is some(now) and was.guardians.all((id, _) => now.guardians.has(id))
  })
}

pub fn replies_go_in_the_recipients_thread(
  before: State,
  after: State,
  user_id: Str,
  rank: Int,
) -> Bool {
  after.replies.all_changes(before.replies, (key, _, new_reply) => {
    reply = new_reply else return true
    saved = after.notes.get(key.0) else return false
    access.has_note(after, reply.owner, saved)
      and (reply.owner == user_id or access.handles_replies(after, user_id, rank, saved))
  })
}

// Only staff post notes, so this limits all the replies that one guardian can have the server keep.
pub fn guardians_never_overfill_a_thread(before: State, after: State, user_id: Str) -> Bool {
  after.replies.all_changes(before.replies, (key, _, new_reply) => {
    new_reply?.owner != user_id or after.thread_size(key.0, user_id) <= state.max_thread_size
  })
}

// A guardian's reply counts as new, until someone who may read it says otherwise.
pub fn replies_are_new_until_read(before: State, after: State, user_id: Str, rank: Int) -> Bool {
  are_marked = after.replies.all_changes(before.replies, (key, _, new_reply) => {
    new_reply?.owner != user_id or after.unread.has((key.0, user_id))
  })

  are_marked and after.unread.all_changes(before.unread, (key, _, new_mark) => {
    if new_mark is not none { return key.1 == user_id }
    after.notes.get(key.0) is some(saved) and access.handles_replies(after, user_id, rank, saved)
  })
}

// Whether two versions of a note ask the same thing of the same adult.
fn asks_the_same(a: Note, b: Note) -> Bool {
  says_the_same(a, b) and a.recipient_id == b.recipient_id
}

fn says_the_same(a: Note, b: Note) -> Bool {
  a.child_id == b.child_id and a.when() == b.when() and a.kind == b.kind and a.text == b.text
}
