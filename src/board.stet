// The staff's lists of notes.
import fields
import time { Date }
import server/backend { Now, User }
import ../share/day_part { DayPart, Part }
import ./access
import ./day_words { long_date_and_part }
import ./latest_reply { LatestReply }
import ./note { Event, Kind, Note }
import ./notes { Content }
import ./roles { Role }
import ./state { State }
import ./status { Status }

// A note as staff see it. Its JSON has the date and the part side by side, so read them by `when`.
pub data Summary {
  key id: Text,
  child_id: Text,
  child: Text,
  group: Text,
  date: Date,
  part: Part,
  kind: Kind,
  text: Text,
  author: Text,
  recipient: Text,
  contact: Text,
  round: Int,
  status: Status,
  reply: LatestReply?,  // This is none if there's no reply to show with it.
}

pub Summary is fields.Fields

pub fn Summary.when(self) -> DayPart { DayPart { date: @date, part: @part } }

fn summarize(db: State, user: User, id: Str, saved: Note, take reply: LatestReply?) -> Summary {
  claim succeeds == (roles.is_staff(user.role) and db.children.row(saved.child_id) is not none)
  claim if succeeds { is_summary_of(db, id, saved, result) }

  about = access.child_for_staff(db, user, saved.child_id)
  recipient_id = saved.recipient_id else ""
  Summary {
    id,
    child_id: saved.child_id,
    child: about.name,
    group: about.group_name(),
    date: saved.date,
    part: saved.part,
    kind: saved.kind,
    text: saved.text,
    author: db.name_of(saved.author_id),
    recipient: db.name_of(recipient_id),
    contact: about.guardians.get(recipient_id)?.contact_line() else "",
    round: saved.round,
    status: status.of(db, saved),
    reply,
  }
}

spec fn is_summary_of(db: State, id: Str, saved: Note, summary: Summary) -> Bool {
  summary.id == id and summary.when() == saved.when() and summary.status == status.of(db, saved)
}

// Every list of notes gets its rows here, so each goes by day and has its replies.
pub fn rows_for(db: State, user: User, take found: List<(Text, Note)>) -> List<Summary> {
  claim if user.role >= Role.teacher.rank {
    succeeds == every (_, saved) in old found { db.children.row(saved.child_id) is not none }
  }

  // Each note has a row, and there are no others.
  claim if succeeds {
    every (id, saved) in old found { result.any(it => is_summary_of(db, id, saved, it)) }
      and every row in result {
        any (id, saved) in old found { is_summary_of(db, id, saved, row) }
      }
  }

  claim if succeeds { have_their_own_replies(db, user, result) }

  // Replies make no difference to a refusal, or to the rest of a row. privacy.stet builds on these.
  claim if user.role >= Role.teacher.rank and fails refusal {
    identical(refusal, access.no_such_child())
  }

  spec ordered = in_order(old found)
  claim if succeeds {
    result.size == ordered.size and every i, (id, saved) in ordered {
      identical(Summary { ..result[i], reply: none }, summarize(db, user, id, saved, none))
    }
  }

  in_order(found)
    .map(((id, saved)) => summarize(db, user, id, saved, latest_reply.of(db, user, id)))
}

fn in_order(take found: List<(Text, Note)>) -> List<(Text, Note)> {
  found.sort_by(((_, saved)) => saved.when().order())
  found
}

pub spec fn have_their_own_replies(db: State, user: User, rows: [Summary]) -> Bool {
  every row in rows { latest_reply.is_right(db, user, row.id, row.reply) }
}

// Lists the notes for `from` or later, which is today unless it's given.
export query list(user: User, db: State, now: Now, from: Date?) -> List<Summary> {
  claim if succeeds { have_their_own_replies(db, user, result) }

  rows_for(db, user, access.notes_for_staff(db, user, from else db.today(now)))
}

pub data HistoryLine { at: Moment, text: Text }

pub data Details {
  summary: Summary,
  content: Content,
  history: List<HistoryLine>,
  may_edit: Bool,
  may_withdraw: Bool,
}

export query details(user: User, db: State, now: Now, id: Text) -> Details {
  saved = access.note_for_staff(db, user, id)
  may_withdraw = access.manages(user.id, user.role, saved) and not saved.is_withdrawn
  Details {
    summary: summarize(db, user, id, saved, none),  // The note's page shows whole threads instead.
    content: Content(saved),
    history: saved.history.map(entry => HistoryLine { at: entry.at, text: tell(db, entry.event) }),
    may_edit: may_withdraw and saved.date >= db.today(now),
    may_withdraw,
  }
}

fn tell(db: State, event: Event) -> Text {
  match event {
    :sent(some(id)) => "Sent to {db.name_of(id)}"
    :sent(none) => "Flagged, with nobody to go to"
    :acknowledged(id) => "Acknowledged by {db.name_of(id)}"
    :edited(id) => "Edited by {db.name_of(id)}"
    :passed_on(id, how) => "Passed on by {db.name_of(id)}: {how}"
    :called_back(id, when) =>
      "Marked as told by {db.name_of(id)}: it's off for {long_date_and_part(when)}"
    :withdrawn(id) => "Withdrawn by {db.name_of(id)}"
  }
}
