// Who may see and do what. Queries and mutations get their rows from these functions, and don't
// test the user themselves.
import calls { Seen }
import time { Date }
import server/backend { User }
import server/private_rows
import ./child { Child }
import ./note { Note }
import ./roles
import ./state { Reply, State }

pub fn check_staff(user: User) {
  if not roles.is_staff(user.role) { fail calls.forbidden("That's only for the school's staff.") }
}

pub fn check_office(user: User) {
  if not roles.is_office(user.role) { fail calls.forbidden("That's only for the office.") }
}

// ## Children

pub fn children(db: State, user: User) -> List<(Text, Child)> {
  check_staff(user)
  db.children.all().to_list()
}

pub fn child_for_staff(db: State, user: User, id: Str) -> Child {
  check_staff(user)
  db.children.get(id) else fail no_such_child()
}

pub fn no_such_child() -> calls.CallError { calls.not_found("There's no such child.") }

pub fn child_for_office(db: State, user: User, id: Str) -> Child {
  check_office(user)
  child_for_staff(db, user, id)
}

pub fn own_children(db: State, user: User) -> List<(Text, Child)> {
  claim every (id, saved) in result {
    identical(db.children.row(id), some(saved)) and saved.has_guardian(user.id)
  }

  db.children.all().to_list().filter(((_, saved)) => saved.has_guardian(user.id))
}

// Gives none if the user isn't that child's guardian, or has been taken off them.
pub fn own_child(db: State, user: User, id: Str) -> Child? {
  saved = try db.children.get(id)
  if saved.has_guardian(user.id) { saved } else { none }
}

pub fn is_guardian_of(db: State, person_id: Str, child_id: Str) -> Bool {
  db.children.get(child_id) is some(about) and about.has_guardian(person_id)
}

// ## Notes, for staff

pub fn notes_for_staff(db: State, user: User, from: Date) -> List<(Text, Note)> {
  check_staff(user)
  db.notes.all_by(it => it.day).from(from.day_number()).to_list()
}

pub fn note_for_staff(db: State, user: User, id: Str) -> Note {
  claim succeeds == (roles.is_staff(user.role) and db.notes.row(id) is not none)
  claim if succeeds { identical(db.notes.row(id), some(result)) }

  check_staff(user)
  db.notes.get(id) else fail no_such_note()
}

// A note is its author's to look after, and the office's.
pub fn manages(person_id: Str, rank: Int, saved: Note) -> Bool {
  roles.is_office(rank) or (roles.is_staff(rank) and saved.author_id == person_id)
}

// The open notes that the user manages, earliest first.
pub fn open_notes(db: State, user: User) -> List<(Text, Note)> {
  claim succeeds == roles.is_staff(user.role)
  claim if succeeds {
    every id: Text {
      if db.notes.row(id) is some(saved)
          and saved.is_open()
          and manages(user.id, user.role, saved) {
        result.any(row => row.0 == id)
      }
    }
  }

  claim if succeeds {
    every (id, saved) in result { identical(db.notes.row(id), some(saved)) and saved.is_open() }
  }

  check_staff(user)
  db.notes
    .all_by(it => it.open)
    .to_list()
    .filter(((_, saved)) => manages(user.id, user.role, saved))
}

// The notes that the user manages, and that the office has passed on for `from` or later.
pub fn passed_on_notes(db: State, user: User, from: Date) -> List<(Text, Note)> {
  claim succeeds == roles.is_staff(user.role)
  claim if succeeds {
    every id: Text {
      if db.notes.row(id) is some(saved)
          and saved.last_told_date() is some(last)
          and last >= from
          and manages(user.id, user.role, saved) {
        result.any(row => row.0 == id)
      }
    }
  }

  claim if succeeds {
    every (id, saved) in result {
      identical(db.notes.row(id), some(saved)) and manages(user.id, user.role, saved)
    }
  }

  check_staff(user)
  db.notes
    .all_by(it => it.last_told)
    .from(from.day_number())
    .to_list()
    .filter(((_, saved)) => manages(user.id, user.role, saved))
}

pub fn note_to_manage(db: State, user: User, id: Str) -> Note {
  saved = note_for_staff(db, user, id)
  if not manages(user.id, user.role, saved) {
    fail calls.forbidden("Only the office or whoever wrote this note can do that.")
  }

  saved
}

// For recording a phone call. `seen` is the round of the note that was on the office's screen.
pub fn note_as_the_office_saw_it(db: State, user: User, id: Str, seen: Seen<Int>) -> Note {
  check_office(user)
  saved = note_for_staff(db, user, id)
  seen.check_unchanged(saved.round, message: "This note has just changed or moved. Check it again.")
  saved
}

// ## Notes, for guardians

// Someone who is taken off a child loses the notes for past days too, though those don't move.
pub fn has_note(db: State, person_id: Str, saved: Note) -> Bool {
  saved.recipient_id == person_id and is_guardian_of(db, person_id, saved.child_id)
}

pub fn own_notes(db: State, user: User) -> List<(Text, Note)> {
  // A guardian's list never has another adult's note, or one about a child who isn't theirs.
  claim every row in result {
    row.1.recipient_id == user.id
      and db.children.row(row.1.child_id) is some(about)
      and about.guardians.get(user.id)?.is_current == true
  }

  claim every (id, saved) in result { identical(db.notes.row(id), some(saved)) }
  claim every id: Text {
    if db.notes.row(id) is some(saved) and has_note(db, user.id, saved) {
      result.any(row => row.0 == id)
    }
  }

  addressed = db.notes.all_with_key(it => it.recipient, user.id).to_list()
  addressed.filter(((_, saved)) => has_note(db, user.id, saved))
}

// Returns a note that the user may acknowledge or reply to. Only someone who once had it is told
// why they can't.
pub fn own_note(db: State, user: User, id: Str) -> Note {
  saved = db.notes.get(id) else fail no_such_note()
  if not has_note(db, user.id, saved) {
    if not saved.was_ever_sent_to(user.id) { fail no_such_note() }
    fail calls.forbidden("The plan for that day has changed, so this note is no longer yours.")
  }

  if saved.is_withdrawn { fail calls.invalid("The school has withdrawn this note.") }
  saved
}

fn no_such_note() -> calls.CallError { calls.not_found("There's no such note.") }

// ## Replies

// A parent may work at the school. For their own child, and any other child of someone they share
// one with, they're a guardian first.
pub fn handles_replies(db: State, person_id: Str, rank: Int, saved: Note) -> Bool {
  // The rules and the routes share this, so only this claim would notice a mistake in it.
  claim result == (manages(person_id, rank, saved) and db.is_unrelated(person_id, saved.child_id))

  manages(person_id, rank, saved)
    and db.children.get(saved.child_id) is some(about)
    and not shares_a_child_with_a_guardian(db, person_id, about)
}

fn shares_a_child_with_a_guardian(db: State, person_id: Str, about: Child) -> Bool {
  records = db.children.all_with_key(it => it.guardian, person_id).values()
  about.guardians.any((id, _) => records.any(record => record.has_ever_had_guardian(id)))
}

pub fn notes_with_unread_replies(db: State, user: User) -> List<(Text, Note)> {
  claim if roles.is_staff(user.role) and db.is_valid() { succeeds }
  claim if succeeds {
    every (id, saved) in result {
      identical(db.notes.row(id), some(saved))
        and db.children.row(saved.child_id) is not none
        and manages(user.id, user.role, saved)
        and db.is_unrelated(user.id, saved.child_id)
    }
  }

  claim if succeeds {
    every key: (Text, Text) {
      if db.unread.row(key) is not none and db.notes.row(key.0) is some(saved) {
        if manages(user.id, user.role, saved) and db.is_unrelated(user.id, saved.child_id) {
          result.any(row => row.0 == key.0)
        }
      }
    }
  }

  check_staff(user)
  marks = db.unread.all().keys()
  ids = Set.of(marks.map(key => key.0)).keys()
  prove every key: (Text, Text) {
    if db.unread.row(key) is not none { marks.has(key) }
  }

  prove every key in marks { ids.has(key.0) }
  prove every id in ids {
    any key in marks { key.0 == id }
  }

  prove if db.is_valid() {
    every id in ids { db.notes.row(id) is not none }
  }

  found = ids.map(id => (id, note_for_staff(db, user, id)))
  prove every id in ids {
    found.any(row => row.0 == id and identical(db.notes.row(id), some(row.1)))
  }

  handled = found.filter(((_, saved)) => handles_replies(db, user.id, user.role, saved))
  prove every row in found {
    if manages(user.id, user.role, row.1) and db.is_unrelated(user.id, row.1.child_id) {
      handled.any(it => it.0 == row.0)
    }
  }

  handled
}

pub fn note_to_answer(db: State, user: User, id: Str) -> Note {
  saved = note_to_manage(db, user, id)
  if not handles_replies(db, user.id, user.role, saved) {
    fail calls.forbidden("Replies from your own or a co-parent's family are for other staff.")
  }

  saved
}

// This is the only way to look inside a saved reply, as a claim in main.stet makes sure.
pub fn read_reply(db: State, user: User, key: (Text, Text)) -> Reply? {
  // Whoever reads from someone else's thread is on the staff, is the office or wrote the note, and
  // has never shared a child with any of that child's guardians.
  claim if result is not none and db.replies.row(key)?.owner != user.id {
    user.role >= roles.Role.teacher.rank
      and db.notes.row(key.0) is some(about)
      and (user.role >= roles.Role.office.rank or about.author_id == user.id)
      and db.children.row(about.child_id) is some(record)
      and not record.guardians.has(user.id)
      and db.is_unrelated(user.id, about.child_id)
  }

  // Nobody reads the replies of someone with whom they share or have shared a child.
  claim if db.is_valid() and db.replies.row(key) is some(stored) and stored.owner != user.id {
    if db.share_a_child(user.id, stored.owner) { result is none }
  }

  claim if db.replies.row(key)?.owner == user.id { result is not none }

  // What's given is the reply that was asked for.
  claim if result is some(reply) {
    db.replies.row(key) is some(stored) and stored.read(private_rows.read_as(stored.owner)) == reply
  }

  // Staff who handle a note's replies get each of them.
  claim if db.replies.row(key) is not none and db.notes.row(key.0) is some(saved) {
    if handles_replies(db, user.id, user.role, saved) { result is not none }
  }

  stored = try db.replies.get(key)
  if stored.owner != user.id
      and not handles_replies(db, user.id, user.role, try db.notes.get(key.0)) {
    return none
  }

  stored.read(private_rows.read_as(stored.owner))
}
