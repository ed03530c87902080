// A guardian's replies to a note and the school's answers make a thread. Each guardian who has had
// the note has a thread of their own.
import calls
import server/backend { Tx, User }
import server/private_rows { Private }
import ./access
import ./note { Words }
import ./notices { Notice }
import ./state { Reply, State }

pub data Message { author: Text, is_from_guardian: Bool, at: Moment, text: Text }

pub data Thread {
  key guardian_id: Text,
  guardian: Text,
  messages: List<Message>,
  is_unread: Bool,
  may_answer: Bool,
  can_sign_in: Bool,
}

// Returns one guardian's thread, oldest first. It's empty if the user may not read it.
pub fn messages(db: State, user: User, note_id: Str, guardian_id: Str) -> List<Message> {
  // A guardian gets the whole of their own thread.
  spec thread = thread_keys(db, note_id, guardian_id)
  claim if guardian_id == user.id {
    result.size == thread.size
      and every i, key in thread { access.read_reply(db, user, key)?.text == result[i].text }
  }

  keys = thread_keys(db, note_id, guardian_id)
  keys.filter_map(key => access.read_reply(db, user, key)).map(reply => Message {
    author: db.name_of(reply.author_id),
    is_from_guardian: reply.author_id == guardian_id,
    at: reply.at,
    text: reply.text,
  })
}

pub fn thread_keys(db: State, note_id: Str, guardian_id: Str) -> List<(Text, Text)> {
  claim every key in result {
    key.0 == note_id and db.replies.row(key)?.owner == guardian_id
  }

  claim every key: (Text, Text) {
    if key.0 == note_id and db.replies.row(key)?.owner == guardian_id { result.has(key) }
  }

  claim result.strictly_sorted((a, b) => a < b)

  db.replies.all().under(note_id).keys().filter(key => db.replies.get(key)?.owner == guardian_id)
}

// Gives none if this member of staff may not read the note's threads, whether or not it has any.
export query threads(user: User, db: State, note_id: Text) -> List<Thread>? {
  claim if succeeds and result is not none {
    db.notes.row(note_id) is some(saved)
      and db.children.row(saved.child_id) is some(about)
      and not about.guardians.has(user.id)
      and db.is_unrelated(user.id, saved.child_id)
  }

  saved = access.note_for_staff(db, user, note_id)
  if not access.handles_replies(db, user.id, user.role, saved) { return none }

  guardian_ids = Set.of(saved.recipients().filter_map(id => id)).keys()
  each_thread = guardian_ids.map(guardian_id => Thread {
    guardian_id,
    guardian: db.name_of(guardian_id),
    messages: messages(db, user, note_id, guardian_id),
    is_unread: db.unread.has((note_id, guardian_id)),
    may_answer: access.has_note(db, guardian_id, saved),
    can_sign_in: db.can_sign_in(guardian_id),
  })

  each_thread.filter(thread => not thread.messages.is_empty())
}

export mutation send(user: User, edit db: State, edit tx: Tx, note_id: Text, text: Words) {
  claim leaves_no_other_trace(old db, db)
  claim if (old db).notes.row(note_id) is some(saved) {
    succeeds
      == (access.has_note(old db, user.id, saved)
        and not saved.is_withdrawn
        and (old db).thread_size(note_id, user.id) < 50)
  }

  _ = access.own_note(db, user, note_id)
  if db.thread_size(note_id, user.id) >= state.max_thread_size {
    fail calls.invalid("This note has no room for more replies. Please phone the school.")
  }

  reply = Reply { author_id: user.id, at: tx.now, text }
  db.replies.insert((note_id, tx.new_id()), Private(user.id, reply))
  db.unread.put((note_id, user.id), tx.now)
}

// A thread as it was on someone's screen.
pub data SeenThread { note_id: Text, guardian_id: Text, message_count: Int }

export mutation answer(user: User, edit db: State, edit tx: Tx, seen: SeenThread, text: Words) {
  claim leaves_no_other_trace(old db, db)

  SeenThread { note_id, guardian_id, .. } = seen
  saved = access.note_to_answer(db, user, note_id)
  if not access.has_note(db, guardian_id, saved) {
    fail calls.invalid("This note is no longer theirs, so they wouldn't see your answer.")
  }

  clear_unread(edit db, user, seen)
  reply = Reply { author_id: user.id, at: tx.now, text }
  db.replies.insert((note_id, tx.new_id()), Private(guardian_id, reply))
  notices.queue(edit tx, Notice { note_id, guardian_id, occasion: :answered })
}

export mutation mark_read(user: User, edit db: State, seen: SeenThread) {
  claim leaves_no_other_trace(old db, db)

  _ = access.note_to_answer(db, user, seen.note_id)
  clear_unread(edit db, user, seen)
}

// privacy.stet proves that these two tables are hidden, so a reply mustn't show in any other.
spec fn leaves_no_other_trace(before: State, after: State) -> Bool {
  identical(after, State { ..before, replies: after.replies, unread: after.unread })
}

// The thread stays unread if a reply has come that wasn't on the screen.
fn clear_unread(edit db: State, user: User, seen: SeenThread) {
  if messages(db, user, seen.note_id, seen.guardian_id).size == seen.message_count {
    db.unread.remove((seen.note_id, seen.guardian_id))
  }
}
