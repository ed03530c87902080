// The staff's lists of notes.
import fields
import time { Date }
import server/backend { Now, User }
import ./access
import ./note { Kind, Note }
import ./state { State }
import ./status { Status }

pub data Summary {
  key id: Text,
  child_id: Text,
  child: Text,
  group: Text,
  date: Date,
  kind: Kind,
  text: Text,
  author: Text,
  recipient: Text,
  status: Status,
}

pub Summary is fields.Fields

pub fn summarize(db: State, user: User, id: Str, saved: Note) -> Summary {
  about = access.child_for_staff(db, user, saved.child_id)
  recipient_id = saved.recipient_id else ""
  Summary {
    id,
    child_id: saved.child_id,
    child: about.name,
    group: about.group,
    date: saved.date,
    kind: saved.kind,
    text: saved.text,
    author: db.name_of(saved.author_id),
    recipient: db.name_of(recipient_id),
    status: status.of(db, saved),
  }
}

// Lists the notes for `from` or later, which is today unless it's given.
export query list(user: User, db: State, now: Now, from: Date?) -> List<Summary> {
  found = access.notes_for_staff(db, user, from else db.today(now))
  found.map(((id, saved)) => summarize(db, user, id, saved))
}
