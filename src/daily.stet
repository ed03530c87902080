// A guardian's daily list. Nothing here names another guardian, or says what one has done.
import calls { Seen }
import json { Json }
import time { Date }
import server/backend { Now, Tx, User }
import ../share/day_part { DayPart, Part }
import ../share/fortnight
import ./access
import ./child { Child }
import ./departures { MyDeparture }
import ./note { Kind, Note }
import ./replies { Message }
import ./state { State }

// One round of a note, which is what a guardian acknowledges.
pub data Delivery { note_id: Text, round: Int }

// How a note came to its guardian, which tells them why it needs acknowledging. One that has
// `moved` came from another adult, or from nobody.
pub type Arrival = posted | moved | updated

pub data MyNote {
  delivery: Delivery,
  child_id: Text,
  child: Text,
  when: DayPart,
  kind: Kind,
  text: Text,
  author: Text,
  arrival: Arrival,
  is_acknowledged: Bool,
  is_withdrawn: Bool,
  messages: List<Message>,
}

// `parts` are those in which the guardian has them, in the two weeks from today.
pub data MyChild { key id: Text, name: Text, parts: List<DayPart> }

pub data DailyList {
  today: Date,
  children: List<MyChild>,
  notes: List<MyNote>,
  departures: List<MyDeparture>,
  has_older_notes: Bool,
}

// Pages that are already open know it by that name.
pub DailyList is Json { departures as "moved_away" }

const days_kept_in_view = 7

// Unless `with_older` is set, a note drops off the list a week after its day, once it's dealt with.
export query list(user: User, db: State, now: Now, with_older: Bool) -> DailyList {
  // It has every note that they have yet to acknowledge, however old, with its words and its day.
  claim succeeds and every id: Text {
    if db.notes.row(id) is some(saved) and is_theirs(db, user, saved) {
      if with_older or (saved.acknowledged_by is none and not saved.is_withdrawn) {
        result.notes.any(it => it.delivery.note_id == id)
      }
    }
  }

  claim succeeds and every mine in result.notes {
    db.notes.row(mine.delivery.note_id) is some(saved)
      and is_theirs(db, user, saved)
      and mine.delivery.round == saved.round
      and mine.child_id == saved.child_id
      and mine.child == db.children.row(saved.child_id)?.name
      and mine.when == saved.when()
      and mine.text == (if saved.is_withdrawn { "" } else { saved.text })
      and mine.is_withdrawn == saved.is_withdrawn
      and mine.is_acknowledged == (saved.acknowledged_by == user.id)
      and identical(mine.messages, replies.messages(db, user, mine.delivery.note_id, user.id))
  }

  // It names only their own children, and of the next two weeks, marks just the parts that are
  // theirs.
  claim succeeds and every mine in result.children {
    db.children.row(mine.id) is some(about)
      and about.guardians.get(user.id)?.is_current == true
      and mine.name == about.name
      and every date in fortnight.dates_from(db.today(now), 14) {
        every part: Part {
          mine.parts.has(DayPart { date, part })
            == (about.guardian_for(DayPart { date, part }) == user.id)
        }
      }
  }

  claim succeeds and identical(result.departures, departures.list(db, user, db.today(now)))

  // If they've had a note for a coming part that's theirs, that part has it or says it's off.
  // The rules see to it that such a note is still with them for that part, or has a departure.
  claim succeeds and every id: Text {
    if db.notes.row(id) is some(saved)
        and is_theirs(db, user, saved)
        and saved.date >= db.today(now) {
      result.notes.any(it => it.delivery.note_id == id)
    }
  }

  claim succeeds and every id: Text {
    every when: DayPart {
      if db.notes.row(id) is some(saved)
          and departures.has_left_their_day(db, user, saved, when)
          and when.date >= db.today(now) {
        departures.says_it_is_off(result.departures, saved.child_id, when)
      }
    }
  }

  today = db.today(now)
  enrolled = access.own_children(db, user).filter(((_, saved)) => not saved.has_left)
  own = access.own_notes(db, user)
  shown = own.filter(((_, saved)) => {
    with_older
      or saved.needs_acknowledging()
      or time.days_between(saved.date, today) <= days_kept_in_view
  })

  DailyList {
    today,
    children: enrolled.map(((id, saved)) => with_days(user, id, saved, today)),
    notes: shown
      .map(((id, saved)) => describe(db, user, id, saved))
      .sorted_by(it => it.when.order()),
    departures: departures.list(db, user, today),
    has_older_notes: shown.size < own.size,
  }
}

spec fn is_theirs(db: State, user: User, saved: Note) -> Bool {
  saved.recipient_id == user.id
    and db.children.row(saved.child_id) is some(about)
    and about.guardians.get(user.id)?.is_current == true
}

fn with_days(user: User, id: Str, saved: Child, today: Date) -> MyChild {
  claim result.id == id and result.name == saved.name
  claim every date in fortnight.dates_from(today, 14) {
    every part: Part {
      result.parts.has(DayPart { date, part })
        == (saved.guardian_for(DayPart { date, part }) == user.id)
    }
  }

  coming = fortnight.dates_from(today, fortnight.days).flat_map(date => day_part.parts_of(date))
  prove every date in fortnight.dates_from(today, 14) {
    every part: Part { coming.has(DayPart { date, part }) }
  }

  parts = coming.filter(when => saved.guardian_for(when) == user.id)
  prove every when in coming { parts.has(when) == (saved.guardian_for(when) == user.id) }
  MyChild { id, name: saved.name, parts }
}

fn describe(db: State, user: User, id: Str, saved: Note) -> MyNote {
  claim succeeds
    and result.delivery == Delivery { note_id: id, round: saved.round }
    and result.child_id == saved.child_id
    and result.child == db.child_name(saved.child_id)
    and result.when == saved.when()
    and result.text == (if saved.is_withdrawn { "" } else { saved.text })
    and result.is_withdrawn == saved.is_withdrawn
    and result.is_acknowledged == (saved.acknowledged_by is not none)
    and identical(result.messages, replies.messages(db, user, id, user.id))

  MyNote {
    delivery: Delivery { note_id: id, round: saved.round },
    child_id: saved.child_id,
    child: db.child_name(saved.child_id),
    when: saved.when(),
    kind: saved.kind,
    // A note may be withdrawn because it was about another family's child.
    text: if saved.is_withdrawn { "" } else { saved.text },
    author: db.name_of(saved.author_id),
    arrival: arrival_of(saved),
    is_acknowledged: saved.acknowledged_by is not none,
    is_withdrawn: saved.is_withdrawn,
    messages: replies.messages(db, user, id, user.id),
  }
}

fn arrival_of(saved: Note) -> Arrival {
  match saved.recipients().reversed() {
    [latest, previous, ..] => if latest == previous { :updated } else { :moved }
    else => :posted
  }
}

export mutation acknowledge(user: User, edit db: State, edit tx: Tx, seen: Seen<Delivery>) {
  // An old screen can't acknowledge a note, even one that has come back to the same guardian.
  claim if succeeds {
    (old db).notes.row(seen.value.note_id) is some(was)
      and was.recipient_id == user.id
      and was.round == seen.value.round
  }

  // One from an up-to-date screen is accepted and saved, and is for that note alone.
  claim if (old db).notes.row(seen.value.note_id) is some(was) {
    succeeds
      == (is_theirs(old db, user, was) and was.round == seen.value.round and not was.is_withdrawn)
  }

  claim if succeeds { db.notes.row(seen.value.note_id)?.acknowledged_by == user.id }
  claim db.notes.differs_only_at((old db).notes, seen.value.note_id)

  id = seen.value.note_id
  saved = access.own_note(db, user, id)
  if saved.round != seen.value.round {
    fail calls.invalid("This note has changed or moved since you saw it. Please read it again.")
  }

  if saved.acknowledged_by is none { db.notes.put(id, saved.acknowledged(user.id, tx.now)) }
}
