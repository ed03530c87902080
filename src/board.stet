// The staff's lists of notes.
import fields
import format { Flat }
import json { Json }
import time { Date }
import server/backend { Now, User }
import ../share/day_part { DayPart }
import ./access
import ./day_words { long_date_and_part }
import ./latest_reply { LatestReply }
import ./note { Event, Kind, Note }
import ./notes { Content }
import ./roles { Role }
import ./state { State }
import ./status { Status }

// A note as any of the staff may see it. Nothing here depends on its replies.
pub data Summary {
  key id: Text,
  child_id: Text,
  child: Text,
  group: Text,
  when: Flat<DayPart>,  // To JSON and to a table, `date` and `part` are the summary's own fields.
  kind: Kind,
  text: Text,
  author: Text,
  recipient: Text,
  contact: Text,
  round: Int,
  status: Status,
}

pub Summary is fields.Fields

fn summarize(db: State, user: User, id: Str, saved: Note) -> Summary {
  claim succeeds == (roles.is_staff(user.role) and db.children.row(saved.child_id) is not none)
  claim if succeeds { is_summary_of(db, id, saved, result) }

  about = access.child_for_staff(db, user, saved.child_id)
  recipient_id = saved.recipient_id else ""
  Summary {
    id,
    child_id: saved.child_id,
    child: about.name,
    group: about.group_name(),
    when: Flat(saved.when()),
    kind: saved.kind,
    text: saved.text,
    author: db.name_of(saved.author_id),
    recipient: db.name_of(recipient_id),
    contact: about.guardians.get(recipient_id)?.contact_line() else "",
    round: saved.round,
    status: status.of(db, saved),
  }
}

spec fn is_summary_of(db: State, id: Str, saved: Note, summary: Summary) -> Bool {
  summary.id == id and summary.when.value == saved.when() and summary.status == status.of(db, saved)
}

// A note and the reply that's shown with it, if any. In JSON, the summary's fields are the row's
// own.
pub data Row { summary: Flat<Summary>, reply: LatestReply? }

// Every list of notes gets its rows here, so each goes by day and has its replies.
pub fn rows_for(db: State, user: User, found: [(Text, Note)]) -> List<Row> {
  claim if user.role >= Role.teacher.rank
      and every (_, saved) in found { db.children.row(saved.child_id) is not none } {
    succeeds
  }

  // Each note has a row, and there are no others.
  claim if succeeds {
    every (id, saved) in found {
      result.any(it => is_summary_of(db, id, saved, it.summary.value))
    }
      and every row in result {
        any (id, saved) in found { is_summary_of(db, id, saved, row.summary.value) }
      }
  }

  claim if succeeds { have_their_own_replies(db, user, result) }

  summaries = found.map(((id, saved)) => summarize(db, user, id, saved))
  summaries
    .sorted_by(it => it.when.value.order())
    .map(summary => Row { summary: Flat(summary), reply: latest_reply.of(db, user, summary.id) })
}

pub spec fn have_their_own_replies(db: State, user: User, rows: [Row]) -> Bool {
  every row in rows {
    latest_reply.is_right(db, user, row.summary.value.id, row.reply)
  }
}

// Lists the notes for `from` or later, which is today unless it's given.
export query list(user: User, db: State, now: Now, from: Date?) -> List<Row> {
  claim if succeeds { have_their_own_replies(db, user, result) }

  rows_for(db, user, access.notes_for_staff(db, user, from else db.today(now)))
}

pub data HistoryLine { at: Moment, text: Text }

// The note's page shows whole threads, so this row has no reply to show.
pub data Details {
  row: Row,
  content: Content,
  history: List<HistoryLine>,
  may_edit: Bool,
  may_withdraw: Bool,
}

pub Details is Json { row as "summary" }  // Pages that are already open know it by that name.

export query details(user: User, db: State, now: Now, id: Text) -> Details {
  saved = access.note_for_staff(db, user, id)
  may_withdraw = access.manages(user.id, user.role, saved) and not saved.is_withdrawn
  Details {
    row: Row { summary: Flat(summarize(db, user, id, saved)), reply: none },
    content: Content(saved),
    history: saved.history.map(entry => HistoryLine { at: entry.at, text: tell(db, entry.event) }),
    may_edit: may_withdraw and saved.date >= db.today(now),
    may_withdraw,
  }
}

fn tell(db: State, event: Event) -> Text {
  match event {
    :sent(some(id)) => "Sent to {db.name_of(id)}"
    :sent(none) => "Flagged, with nobody to go to"
    :acknowledged(id) => "Acknowledged by {db.name_of(id)}"
    :edited(id) => "Edited by {db.name_of(id)}"
    :passed_on(id, how) => "Passed on by {db.name_of(id)}: {how}"
    :called_back(id, when) =>
      "Marked as told by {db.name_of(id)}: it's off for {long_date_and_part(when)}"
    :withdrawn(id) => "Withdrawn by {db.name_of(id)}"
  }
}
