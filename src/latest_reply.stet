// The one reply that the staff's lists show for a note.
import server/backend { User }
import ./access
import ./roles { Role }
import ./state { Reply, State }

const max_shown_chars = 100

// This is a case and not a Bool, so that the table's search finds the word.
pub type Mark = new

// `line` is as it's shown, such as "Dana: Her boots are too small".
pub data LatestReply { line: Text, mark: Mark? }

// Gives the latest reply that's still new, or else the latest of all. It gives none if this member
// of staff may not read the note's threads, whether or not it has any.
pub fn of(db: State, user: User, note_id: Str) -> LatestReply? {
  claim is_right(db, user, note_id, result)

  keys = db.replies.all().under(note_id).keys()
  prove every key: (Text, Text) {
    keys.has(key) == (key.0 == note_id and db.replies.row(key) is not none)
  }

  if keys.is_empty() { return none }
  may_read = try db.notes.read(note_id, it => access.handles_replies(db, user.id, user.role, it))
  prove may_read == may_see(db, user, note_id)
  if not may_read { return none }

  prove every key in keys { access.read_reply(db, user, key) is not none }
  unread_keys = keys.filter(key => is_in_unread_thread(db, key))
  prove every key: (Text, Text) { unread_keys.has(key) == (keys.has(key) and is_new(db, key)) }
  prove every key in unread_keys {
    if is_guardians(db, user, key)
        and every other in unread_keys { other <= key or not is_guardians(db, user, other) } {
      is_the_one_to_show(db, user, key) and is_new(db, key)
    }
  }

  if last_from_guardian(db, user, unread_keys) is some(reply) {
    prove any key in unread_keys {
      is_the_one_to_show(db, user, key)
        and is_new(db, key)
        and access.read_reply(db, user, key) == reply
    }

    return LatestReply { line: line_for(db, reply), mark: :new }
  }

  prove every key in keys { not (is_new(db, key) and is_guardians(db, user, key)) }
  prove every key in keys {
    if is_guardians(db, user, key)
        and every other in keys { other <= key or not is_guardians(db, user, other) } {
      is_the_one_to_show(db, user, key) and not is_new(db, key)
    }
  }

  reply = try last_from_guardian(db, user, keys)
  prove any key in keys {
    is_the_one_to_show(db, user, key)
      and not is_new(db, key)
      and access.read_reply(db, user, key) == reply
  }

  LatestReply { line: line_for(db, reply), mark: none }
}

fn is_in_unread_thread(db: State, key: (Text, Text)) -> Bool {
  db.replies.read(key, stored => db.unread.has((key.0, stored.owner))) == true
}

fn last_from_guardian(db: State, user: User, keys: [(Text, Text)]) -> Reply? {
  proved require keys.strictly_sorted((a, b) => a < b)
  claim if result is none {
    every key in keys { not is_guardians(db, user, key) }
  }

  claim if result is some(reply) {
    any key in keys {
      is_guardians(db, user, key)
        and access.read_reply(db, user, key) == reply
        and every other in keys { other <= key or not is_guardians(db, user, other) }
    }
  }

  for at, key in reverse keys {
    invariant every later in at + 1..keys.size { not is_guardians(db, user, keys[later]) }

    if access.read_reply(db, user, key) is some(reply)
        and db.replies.get(key)?.owner == reply.author_id {
      return reply
    }
  }

  none
}

fn line_for(db: State, reply: Reply) -> Text {
  "{db.name_of(reply.author_id)}: {shortened(reply.text)}"
}

fn shortened(text: Str) -> Text {
  // `is_right` shares this, so only this one would notice a mistake in it.
  claim if text.char_count() > 100 { result == "{text.first_chars(100)}…" } else { result == text }

  if text.char_count() <= max_shown_chars { text } else { "{text.first_chars(max_shown_chars)}…" }
}

// ## What the claims mean

// Staff who may read a note's threads are shown its latest reply that's still new, or else its
// latest of all. Anyone else is shown none.
pub spec fn is_right(db: State, user: User, note_id: Str, shown: LatestReply?) -> Bool {
  opaque

  if not may_see(db, user, note_id) { return shown is none }
  match shown {
    none => every key: (Text, Text) { key.0 != note_id or not is_guardians(db, user, key) }
    some(it) => any key: (Text, Text) {
      key.0 == note_id and is_the_one_to_show(db, user, key) and shows(db, user, key, it)
    }
  }
}

spec fn may_see(db: State, user: User, note_id: Str) -> Bool {
  db.notes.row(note_id) is some(saved)
    and (user.role >= Role.office.rank
      or (user.role >= Role.teacher.rank and saved.author_id == user.id))
    and db.is_unrelated(user.id, saved.child_id)
}

// It was written by the guardian whose thread it's in, and so isn't the school's answer.
spec fn is_guardians(db: State, user: User, key: (Text, Text)) -> Bool {
  db.replies.row(key) is some(stored)
    and access.read_reply(db, user, key)?.author_id == stored.owner
}

spec fn is_new(db: State, key: (Text, Text)) -> Bool {
  db.replies.row(key) is some(stored) and db.unread.row((key.0, stored.owner)) is not none
}

// A later reply has a greater key.
spec fn is_the_one_to_show(db: State, user: User, key: (Text, Text)) -> Bool {
  is_guardians(db, user, key) and every other: (Text, Text) {
    if other.0 == key.0 and is_guardians(db, user, other) {
      if is_new(db, other) == is_new(db, key) { other <= key } else { is_new(db, key) }
    }
  }
}

spec fn shows(db: State, user: User, key: (Text, Text), shown: LatestReply) -> Bool {
  access.read_reply(db, user, key) is some(reply)
    and (shown.mark is not none) == is_new(db, key)
    and shown.line == "{db.people.row(reply.author_id)?.name else ""}: {shortened(reply.text)}"
}
