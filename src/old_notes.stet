// Notes as earlier releases saved them, newest first, and how each becomes the next version. The
// store converts them as it reads them, so no other code meets one.
import time { Date }
import server/store
import ../share/day_part { DayPart }
import ./note { Cause, Departure, Entry, Event, Kind, Note, Words }

// ## Version 3, from before a day had parts. Such a note counts as after school

type EventV3 =
  | sent(Text?)
  | acknowledged(Text)
  | edited(Text)
  | withdrawn(Text)
  | passed_on(by: Text, how: Words)
  | called_back(by: Text, date: Date)

data EntryV3 { at: Moment, event: EventV3 }

pub type NoteV3 {
  child_id: Text,
  author_id: Text,
  date: Date,
  kind: Kind,
  text: Words,
  recipient_id: Text? = none,
  round: Int = 0,
  acknowledged_by: Text? = none,
  is_passed_on: Bool = false,
  is_withdrawn: Bool = false,
  history: List<EntryV3> = [],
  departures: Map<(Text, Date), Departure> = Map(),
  told: Map<Date, List<Words>> = Map(),
} where acknowledged_by is none or acknowledged_by == recipient_id

pub NoteV3 is store.Row {
  version = 3

  fn upgrade(take old: NoteV2) -> NoteV3 {
    NoteV3 {
      child_id: old.child_id,
      author_id: old.author_id,
      date: old.date,
      kind: old.kind,
      text: old.text,
      recipient_id: old.recipient_id,
      round: old.round,
      acknowledged_by: old.acknowledged_by,
      is_passed_on: old.is_passed_on,
      is_withdrawn: old.is_withdrawn,
      history: old.history,
      departures: old.departures_by_day(),
      told: old.told(),
    }
  }
}

pub fn NoteV3.with_part(self) -> Note {
  var departures = Map<(Text, DayPart), Departure>(), told = Map<DayPart, List<Words>>()
  for (id, date), left in @departures { departures[(id, after_school(date))] = left }
  for date, calls in @told { told[after_school(date)] = calls }
  Note {
    child_id: @child_id,
    author_id: @author_id,
    date: @date,
    part: :after_school,
    kind: @kind,
    text: @text,
    recipient_id: @recipient_id,
    round: @round,
    acknowledged_by: @acknowledged_by,
    is_passed_on: @is_passed_on,
    is_withdrawn: @is_withdrawn,
    history: @history.map(entry => Entry { at: entry.at, event: entry.event.with_part() }),
    departures,
    told,
  }
}

fn after_school(date: Date) -> DayPart { DayPart { date, part: :after_school } }

fn EventV3.with_part(self) -> Event {
  match self {
    :sent(to) => :sent(to)
    :acknowledged(by) => :acknowledged(by)
    :edited(by) => :edited(by)
    :withdrawn(by) => :withdrawn(by)
    :passed_on(by, how) => :passed_on(by, how)
    :called_back(by, date) => :called_back(by, after_school(date))
  }
}

// ## Version 2, with one departure for each adult

data DepartureV2 { date: Date, cause: Cause, round: Int }

data NoteV2 {
  child_id: Text,
  author_id: Text,
  date: Date,
  kind: Kind,
  text: Words,
  recipient_id: Text? = none,
  round: Int = 0,
  acknowledged_by: Text? = none,
  is_passed_on: Bool = false,
  is_withdrawn: Bool = false,
  history: List<EntryV3> = [],
  departures: Map<Text, DepartureV2> = Map(),
} where acknowledged_by is none or acknowledged_by == recipient_id

pub NoteV2 is store.Row {
  version = 2

  fn upgrade(take old: NoteV1) -> NoteV2 {
    NoteV2 {
      child_id: old.child_id,
      author_id: old.author_id,
      date: old.date,
      kind: old.kind,
      text: old.text,
      recipient_id: old.recipient_id,
      round: old.round,
      acknowledged_by: old.acknowledged_by,
      is_passed_on: old.is_passed_on,
      is_withdrawn: old.is_withdrawn,
      history: old.history,
      departures: old.departures(),
    }
  }
}

fn NoteV2.departures_by_day(self) -> Map<(Text, Date), Departure> {
  var found = Map<(Text, Date), Departure>()
  for id, left in @departures {
    found[(id, left.date)] = Departure { cause: left.cause, round: left.round }
  }

  found
}

// Such a note doesn't know which day it had before an edit, so whoever was told then is left out.
fn NoteV2.told(self) -> Map<Date, List<Words>> {
  var found = Map<Date, List<Words>>()
  for entry in @history {
    match entry.event {
      :passed_on(_, how) => found.get_or_insert(@date, []).push(how)
      :edited(_) | :withdrawn(_) => found.clear()
      else => {}
    }
  }

  found
}

// ## Version 1, with no departures

data NoteV1 {
  child_id: Text,
  author_id: Text,
  date: Date,
  kind: Kind,
  text: Words,
  recipient_id: Text? = none,
  round: Int = 0,
  acknowledged_by: Text? = none,
  is_passed_on: Bool = false,
  is_withdrawn: Bool = false,
  history: List<EntryV3> = [],
} where acknowledged_by is none or acknowledged_by == recipient_id

pub NoteV1 is store.Row

// Such a note only knows its latest day. That's the best guess for a departure by a swap or a new
// pattern, but it's the wrong day for one by an edit, so those are left out.
fn NoteV1.departures(self) -> Map<Text, DepartureV2> {
  var found = Map<Text, DepartureV2>(), holder: Text? = none, round = 0
  for i, entry in @history {
    :sent(to) = entry.event else continue
    round += 1
    is_by_edit = i > 0 and @history[i - 1].event is :edited(_)
    if holder is some(id) and not is_by_edit {
      found[id] = DepartureV2 { date: @date, cause: :schedule_changed, round }
    }

    if to is some(id) { _ = found.swap_remove(id) }
    holder = to
  }

  found
}
