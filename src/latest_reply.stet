// The one reply that the staff's lists show for a note.
import server/backend { User }
import ./access
import ./state { Reply, State }

const max_shown_chars = 100

// This is a case and not a Bool, so that the table's search finds the word.
pub type Mark = new

// `line` is as it's shown, such as "Dana: Her boots are too small".
pub data LatestReply { line: Text, mark: Mark? }

// Gives the latest reply that's still new, or else the latest of all. It gives none if this member
// of staff may not read the note's threads, whether or not it has any.
pub fn of(db: State, user: User, note_id: Str) -> LatestReply? {
  keys = db.replies.all().under(note_id).keys()
  if keys.is_empty() { return none }
  may_read = try db.notes.read(note_id, it => access.handles_replies(db, user.id, user.role, it))
  if not may_read { return none }

  still_new = last_from_guardian(db, user, keys.filter(key => is_in_unread_thread(db, key)))
  mark: Mark? = if still_new is none { none } else { :new }
  reply = still_new else try last_from_guardian(db, user, keys)
  LatestReply { line: "{db.name_of(reply.author_id)}: {shortened(reply.text)}", mark }
}

fn is_in_unread_thread(db: State, key: (Text, Text)) -> Bool {
  db.replies.read(key, stored => db.unread.has((key.0, stored.owner))) == true
}

fn last_from_guardian(db: State, user: User, keys: [(Text, Text)]) -> Reply? {
  for key in reverse keys {
    reply = try access.read_reply(db, user, key)
    if db.replies.get(key)?.owner == reply.author_id { return reply }
  }

  none
}

fn shortened(text: Str) -> Text {
  if text.char_count() <= max_shown_chars { text } else { "{text.first_chars(max_shown_chars)}…" }
}
