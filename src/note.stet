// A note about one child for one day, and what has happened to it.
import time { Date }

pub type Words = Text
  where not it.is_blank() and it.char_count() <= 1_000,
    "Write something, in up to 1,000 characters."

pub type Kind = bring | pickup | health | reminder | good_news

pub type Event = sent(Text?) | acknowledged(Text)

pub data Entry { at: Moment, event: Event }

pub data Note {
  child_id: Text,
  author_id: Text,
  date: Date,
  kind: Kind,
  text: Words,
  recipient_id: Text? = none,
  // Each time that a note is sent, to anyone, is a new round. An acknowledgment is for one round.
  round: Int = 0,
  acknowledged_by: Text? = none,
  history: List<Entry> = [],
}
  // A note never counts as acknowledged on the word of someone who no longer has it.
  where acknowledged_by is none or acknowledged_by == recipient_id

// Returns the note at the start of a new round. With no recipient, it's for the office to see to.
pub fn Note.sent_to(self, recipient_id: Text?, now: Moment) -> Note {
  Note {
    ..self,
    recipient_id,
    round: @round + 1,
    acknowledged_by: none,
    history: @history_with(:sent(recipient_id), now),
  }
}

pub fn Note.acknowledged(self, guardian_id: Str, now: Moment) -> Note {
  Note {
    ..self,
    acknowledged_by: Text(guardian_id),
    history: @history_with(:acknowledged(guardian_id), now),
  }
}

// Whom the note went to in each round, oldest first.
pub fn Note.recipients(self) -> List<Text?> {
  var found = List<Text?>()
  for entry in @history {
    if entry.event is :sent(to) { found.push(to) }
  }

  found
}

pub fn Note.was_ever_sent_to(self, person_id: Str) -> Bool {
  @recipients().any(to => to == person_id)
}

fn Note.history_with(self, event: Event, now: Moment) -> List<Entry> {
  @history + [Entry { at: now, event }]
}
