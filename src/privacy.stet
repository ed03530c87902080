// Proves that what a guardian is sent doesn't depend on anyone else's replies, and has no note for
// a part of a day that isn't theirs. Nothing calls this.
import time { Date }
import server/backend { Now, User }
import ../share/day_part { DayPart }
import ./access
import ./account
import ./board { Summary }
import ./children
import ./daily
import ./replies
import ./rules
import ./state { State }

// The two have the same school, people, children and notes, and the same threads for this user.
// Other threads, and which are unread, may differ in any way.
spec fn differ_only_in_others_replies(one: State, other: State, user: User) -> Bool {
  identical(other, State { ..one, replies: other.replies, unread: other.unread })
    and every key: (Text, Text) {
      if one.replies.row(key)?.owner == user.id or other.replies.row(key)?.owner == user.id {
        identical(one.replies.row(key), other.replies.row(key))
      }
    }
}

pub proof fn daily_list_hides_others_replies(
  one: State,
  other: State,
  user: User,
  now: Now,
  with_older: Bool,
) {
  require differ_only_in_others_replies(one, other, user)
  claim identical(daily.list(user, one, now, with_older), daily.list(user, other, now, with_older))

  prove every id: Text {
    identical(replies.messages(one, user, id, user.id), replies.messages(other, user, id, user.id))
  } by {
    own_thread_is_the_same(one, other, user, id)
  }
}

// Whichever other parts are theirs, a guardian can't read a coming note for a part that isn't. Nor
// can they acknowledge it or reply to it, since both of those begin with `own_note`.
pub proof fn one_part_never_opens_another(
  db: State,
  user: User,
  now: Now,
  with_older: Bool,
  id: Text,
) {
  require rules.is_routed_from(db, db.today(now))
  require db.notes.row(id) is some(saved)
    and saved.date >= db.today(now)
    and db.children.row(saved.child_id) is some(about)
    and about.guardian_for(saved.when()) != user.id
  claim every mine in daily.list(user, db, now, with_older).notes {
    if mine.delivery.note_id == id { mine.is_withdrawn and mine.text == "" }
  }

  claim access.own_note(db, user, id) fails
}

// A guardian who works at the school has these screens too.
pub fn staff_screens_hide_replies(
  one: State,
  other: State,
  user: User,
  now: Now,
  id: Text,
  when: DayPart?,
) -> ProofOnly<Bool> fails nothing {
  proved require differ_only_in_others_replies(one, other, user)
  claim result

  me = ask_both(one, other, db => account.me(user, db, now))
  listed = ask_both(one, other, db => children.list(user, db, now, when))
  details = ask_both(one, other, db => board.details(user, db, now, id))
  proof_only(
    identical(me.0, me.1) and identical(listed.0, listed.1) and identical(details.0, details.1),
  )
}

// This leaves out each row's reply, since `latest_reply.is_right` says exactly what that is, and
// that it's none for anyone who may not see it.
pub fn notes_table_hides_replies(
  one: State,
  other: State,
  user: User,
  now: Now,
  day: Date?,
) -> ProofOnly<Bool> fails nothing {
  proved require differ_only_in_others_replies(one, other, user)
  claim result

  rows = ask_both(one, other, db => board.list(user, db, now, day)
    .map(it => Summary { ..it, reply: none }))
  prove (rows.0 is :answered(_)) == (rows.1 is :answered(_))
  prove if rows.0 is :answered(a) and rows.1 is :answered(b) { a.size == b.size }
  prove if rows.0 is :answered(a) and rows.1 is :answered(b) {
    every i in 0..a.size { identical(a[i], b[i]) }
  }

  proof_only(identical(rows.0, rows.1))
}

// A refusal can give a secret away too, so those are compared as well.
type Outcome<T, E> = answered(T) | refused(E)

fn ask_both<T, E>(
  one: State,
  other: State,
  ask: fn(State) -> T fails E,
) -> (Outcome<T, E>, Outcome<T, E>) {
  (outcome(one, ask), outcome(other, ask))
}

fn outcome<T, E>(db: State, ask: fn(State) -> T fails E) -> Outcome<T, E> {
  :answered(ask(db) catch refusal { return :refused(refusal) })
}

proof fn own_thread_is_the_same(one: State, other: State, user: User, id: Text) {
  require differ_only_in_others_replies(one, other, user)
  claim identical(
    replies.messages(one, user, id, user.id),
    replies.messages(other, user, id, user.id),
  )

  keys = replies.thread_keys(one, id, user.id)
  same_members_sorted(keys, replies.thread_keys(other, id, user.id), (a, b) => a < b)
  prove every key in keys {
    identical(access.read_reply(one, user, key), access.read_reply(other, user, key))
  }
}
