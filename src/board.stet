// The staff's lists of notes.
import fields
import time { Date }
import server/backend { Now, User }
import ../share/day_part { DayPart, Part }
import ./access
import ./latest_reply { LatestReply }
import ./note { Event, Kind, Note }
import ./notes { Content }
import ./roles
import ./state { State }
import ./status { Status }

pub data Summary {
  key id: Text,
  child_id: Text,
  child: Text,
  group: Text,
  date: Date,
  part: Part,
  kind: Kind,
  text: Text,
  author: Text,
  recipient: Text,
  contact: Text,
  round: Int,
  status: Status,
  reply: LatestReply? = none,  // Only a list's rows have this.
}

pub Summary is fields.Fields

pub fn Summary.when(self) -> DayPart { DayPart { date: @date, part: @part } }

pub fn summarize(db: State, user: User, id: Str, saved: Note) -> Summary {
  claim succeeds == (roles.is_staff(user.role) and db.children.row(saved.child_id) is not none)
  claim if succeeds {
    result.id == id and result.when() == saved.when() and result.status == status.of(db, saved)
  }

  about = access.child_for_staff(db, user, saved.child_id)
  recipient_id = saved.recipient_id else ""
  Summary {
    id,
    child_id: saved.child_id,
    child: about.name,
    group: about.group_name(),
    date: saved.date,
    part: saved.part,
    kind: saved.kind,
    text: saved.text,
    author: db.name_of(saved.author_id),
    recipient: db.name_of(recipient_id),
    contact: about.guardians.get(recipient_id)?.contact_line() else "",
    round: saved.round,
    status: status.of(db, saved),
  }
}

pub fn with_replies(db: State, user: User, rows: [Summary]) -> List<Summary> {
  claim have_their_own_replies(db, user, result)
  claim identical(without_replies(result), without_replies(rows))
  claim every row in rows { result.any(it => it.id == row.id) }
  claim every row in result { rows.any(it => it.id == row.id) }

  rows.map(row => Summary { ..row, reply: latest_reply.of(db, user, row.id) })
}

pub spec fn have_their_own_replies(db: State, user: User, rows: [Summary]) -> Bool {
  every row in rows { latest_reply.is_right(db, user, row.id, row.reply) }
}

// This is for privacy.stet, which proves that no other part of a row depends on replies.
pub fn without_replies(rows: [Summary]) -> List<Summary> {
  rows.map(row => Summary { ..row, reply: none })
}

// Lists the notes for `from` or later, which is today unless it's given.
export query list(user: User, db: State, now: Now, from: Date?) -> List<Summary> {
  claim if succeeds { have_their_own_replies(db, user, result) }

  found = access.notes_for_staff(db, user, from else db.today(now))
  summaries = found.map(((id, saved)) => summarize(db, user, id, saved))
  with_replies(db, user, summaries.sorted_by(it => it.when().order()))
}

pub data HistoryLine { at: Moment, text: Text }

pub data Details {
  summary: Summary,
  content: Content,
  history: List<HistoryLine>,
  may_edit: Bool,
  may_withdraw: Bool,
}

export query details(user: User, db: State, now: Now, id: Text) -> Details {
  saved = access.note_for_staff(db, user, id)
  may_withdraw = access.manages(user.id, user.role, saved) and not saved.is_withdrawn
  Details {
    summary: summarize(db, user, id, saved),
    content: Content(saved),
    history: saved.history.map(entry => HistoryLine { at: entry.at, text: tell(db, entry.event) }),
    may_edit: may_withdraw and saved.date >= db.today(now),
    may_withdraw,
  }
}

fn tell(db: State, event: Event) -> Text {
  match event {
    :sent(some(id)) => "Sent to {db.name_of(id)}"
    :sent(none) => "Flagged, with nobody to go to"
    :acknowledged(id) => "Acknowledged by {db.name_of(id)}"
    :edited(id) => "Edited by {db.name_of(id)}"
    :passed_on(id, how) => "Passed on by {db.name_of(id)}: {how}"
    :called_back(id, when) => "Marked as told by {db.name_of(id)}: it's off for {note.day_name(when.date)}, {when.part.phrase}"
    :withdrawn(id) => "Withdrawn by {db.name_of(id)}"
  }
}
