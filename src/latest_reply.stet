// The one reply that the staff's lists show for a note.
import server/backend { User }
import ./access
import ./state { State }

const max_shown_chars = 100

// This is a case and not a Bool, so that the table's search finds the word.
pub type Mark = new

// `line` is as it's shown, such as "Dana: Her boots are too small".
pub data LatestReply { line: Text, mark: Mark? }

// Gives the latest reply that's still new, or else the latest of all. It gives none if this member
// of staff may not read the note's threads, whether or not it has any.
pub fn of(db: State, user: User, note_id: Str) -> LatestReply? {
  keys = db.replies.all().under(note_id).keys()
  if keys.is_empty()
      or not access.handles_replies(db, user.id, user.role, try db.notes.get(note_id)) {
    return none
  }

  new_key = keys.last_where(key => is_in_unread_thread(db, key) and is_from_guardian(db, user, key))
  key = new_key else try keys.last_where(key => is_from_guardian(db, user, key))
  reply = try access.read_reply(db, user, key)
  LatestReply {
    line: "{db.name_of(reply.author_id)}: {shortened(reply.text)}",
    mark: if new_key is not none { :new } else { none },
  }
}

fn is_in_unread_thread(db: State, key: (Text, Text)) -> Bool {
  db.replies.get(key) is some(stored) and db.unread.has((key.0, stored.owner))
}

fn is_from_guardian(db: State, user: User, key: (Text, Text)) -> Bool {
  access.read_reply(db, user, key) is some(reply) and db.replies.get(key)?.owner == reply.author_id
}

fn shortened(text: Str) -> Text {
  if text.char_count() <= max_shown_chars { text } else { "{text.first_chars(max_shown_chars)}…" }
}
