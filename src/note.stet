// A note about one child for one part of a day, and what has happened to it.
import time { Date }
import server/store
import ../share/day_part { DayPart, Part }
import ./old_notes { NoteV3 }

pub type Words = Text
  where not it.is_blank() and it.char_count() <= 1_000,
    "Write something, in up to 1,000 characters."

pub type Kind = bring | pickup | health | reminder | good_news

// Each holds the id of whom the note went to, or of who did that to it.
pub type Event =
  | sent(Text?)
  | acknowledged(Text)
  | edited(Text)
  | withdrawn(Text)
  | passed_on(by: Text, how: Words)
  | called_back(by: Text, when: DayPart)

pub data Entry { at: Moment, event: Event }

// Changing only a note's part counts as changing its day.
pub type Cause = day_changed | schedule_changed

// How a note left an adult and a part of a day. `round` is the one that took it away.
pub data Departure { cause: Cause, round: Int }

pub data Note {
  child_id: Text,
  author_id: Text,
  date: Date,
  part: Part,
  kind: Kind,
  text: Words,
  recipient_id: Text? = none,
  // Each time that a note is sent, to anyone, is a new round. An acknowledgment is for one round.
  round: Int = 0,
  acknowledged_by: Text? = none,
  is_passed_on: Bool = false,  // The office got this round through some other way, as by phone.
  is_withdrawn: Bool = false,
  history: List<Entry> = [],
  // By each adult and part of a day that it has left, until it's back with that adult for that
  // part.
  departures: Map<(Text, DayPart), Departure> = Map(),
  // Whom the office has told about it, for each part of a day, until they've been told that it's
  // off.
  told: Map<DayPart, List<Words>> = Map(),
}
  // A note never counts as acknowledged on the word of someone who no longer has it.
  where acknowledged_by is none or acknowledged_by == recipient_id

// To change what's saved, raise the version, and move this one's declaration to old_notes.stet.
pub Note is store.Row {
  version = 4

  fn upgrade(take old: NoteV3) -> Note { old.with_part() }
}

pub fn Note.when(self) -> DayPart {
  // The rules and the routing both call this, so only this claim would notice a mistake in it.
  claim result.date == @date and result.part == @part

  DayPart { date: @date, part: @part }
}

pub fn Note.needs_acknowledging(self) -> Bool { @acknowledged_by is none and not @is_withdrawn }

// Whether the school has yet to learn that the note got through.
pub fn Note.is_open(self) -> Bool { @needs_acknowledging() and not @is_passed_on }

pub fn Note.recording(self, event: Event, now: Moment) -> Note {
  Note { ..self, history: @history + [Entry { at: now, event }] }
}

// Returns the note at the start of a new round. With no recipient, it's for the office to see to.
pub fn Note.sent_to(self, recipient_id: Text?, now: Moment) -> Note {
  Note {
    ..@recording(:sent(recipient_id), now),
    recipient_id,
    round: @round + 1,
    acknowledged_by: none,
    is_passed_on: false,
  }
}

pub fn Note.is_addressed_to(self, person_id: Str, when: DayPart) -> Bool {
  @recipient_id == person_id and @when() == when
}

// What a note's departures become when the round `was` gives way to the round `sent`.
pub fn departures_after(was: Note, sent: Note) -> Map<(Text, DayPart), Departure> {
  var departures = was.departures
  if was.recipient_id is some(id) {
    cause: Cause = if sent.when() == was.when() { :schedule_changed } else { :day_changed }
    departures[(id, was.when())] = Departure { cause, round: sent.round }
  }

  // It hasn't left an adult who keeps it, or gets it back, for the same part of a day.
  if sent.recipient_id is some(id) { _ = departures.swap_remove((id, sent.when())) }
  departures
}

// After this day, none of its departures is shown.
pub fn Note.last_departure_date(self) -> Date? {
  claim every key, _ in @departures { result is some(last) and key.1.date <= last }

  @departures.keys().map(key => key.1.date).max()
}

pub fn Note.acknowledged(self, guardian_id: Str, now: Moment) -> Note {
  Note { ..@recording(:acknowledged(guardian_id), now), acknowledged_by: Text(guardian_id) }
}

pub fn Note.passed_on(self, by: Str, how: Words, now: Moment) -> Note {
  var passed = Note { ..@recording(:passed_on(by, how), now), is_passed_on: true }
  passed.told[@when()] = (@told.get(@when()) else []) + [how]
  passed
}

// Whether someone whom the office told about the note still expects it at a time that it isn't for.
pub fn Note.needs_call_back(self, when: DayPart, today: Date) -> Bool {
  @told.has(when) and when.date >= today and (@is_withdrawn or @when() != when)
}

// After this day, nobody needs to be called back.
pub fn Note.last_told_date(self) -> Date? {
  claim every when, _ in @told { result is some(last) and when.date <= last }

  @told.keys().map(when => when.date).max()
}

pub fn Note.called_back(self, by: Str, when: DayPart, now: Moment) -> Note {
  var called = @recording(:called_back(by, when), now)
  _ = called.told.swap_remove(when)
  called
}

// Whom the note went to in each round, oldest first.
pub fn Note.recipients(self) -> List<Text?> {
  var found = List<Text?>()
  for entry in @history {
    if entry.event is :sent(to) { found.push(to) }
  }

  found
}

pub fn Note.was_ever_sent_to(self, person_id: Str) -> Bool {
  @recipients().any(to => to == person_id)
}
