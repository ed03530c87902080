// The shape in which an email waits in the queue. It dates from before days had parts, so it has a
// DayPart in two halves. It stays so that waiting emails still open, and only this file knows it.
import json { Json }
import time { Date }
import ../share/day_part { DayPart, Part }
import ./notices { Notice, Occasion }

type SavedOccasion =
  | note_sent(round: Int)
  | answered
  | withdrawn
  | day_changed(from: Date, round: Int)
  | day_returned(from: Date, round: Int)

SavedOccasion is Json { is_saved = true }

// `from_part` goes with an occasion's `from`, and isn't read for an occasion that has none. A
// notice from before days had parts gets the default.
pub type SavedNotice {
  note_id: Text,
  guardian_id: Text,
  occasion: SavedOccasion,
  from_part: Part = :after_school,
}

pub SavedNotice is Json { is_saved = true }

pub fn SavedNotice.new(notice: Notice) -> SavedNotice {
  // An email is sent about just what it was queued for.
  claim result.opened() == notice

  Notice { note_id, guardian_id, .. } = notice
  match notice.occasion {
    :note_sent(round) => SavedNotice { note_id, guardian_id, occasion: :note_sent(round) }
    :answered => SavedNotice { note_id, guardian_id, occasion: :answered }
    :withdrawn => SavedNotice { note_id, guardian_id, occasion: :withdrawn }
    :day_changed(DayPart { date, part }, round) => SavedNotice {
      note_id,
      guardian_id,
      occasion: :day_changed(date, round),
      from_part: part,
    }
    :day_returned(DayPart { date, part }, round) => SavedNotice {
      note_id,
      guardian_id,
      occasion: :day_returned(date, round),
      from_part: part,
    }
  }
}

pub fn SavedNotice.opened(self) -> Notice {
  occasion: Occasion = match @occasion {
    :note_sent(round) => :note_sent(round)
    :answered => :answered
    :withdrawn => :withdrawn
    :day_changed(date, round) => :day_changed(DayPart { date, part: @from_part }, round)
    :day_returned(date, round) => :day_returned(DayPart { date, part: @from_part }, round)
  }

  Notice { note_id: @note_id, guardian_id: @guardian_id, occasion }
}
