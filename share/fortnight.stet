// The repeating two weeks that every child's pattern is laid on.
import time { Date }

pub const days = 14

// Slots 0 and 7 are Mondays.
pub type Slot = Int where 0 <= it < days

// This counts days, and doesn't go by week numbers, since a year with 53 weeks would give one
// household two weeks in a row.
pub fn slot(date: Date) -> Slot {
  // Day 0, which is January 1, 1970, was a Thursday.
  (date.day_number() + 3).floor_mod(days)
}

// Each day takes the slot after the day before's, so a pattern repeats every two weeks for ever.
pub proof fn slots_follow_the_calendar(earlier: Date, later: Date) {
  claim if later.day_number() == earlier.day_number() + 1 {
    slot(later) == (slot(earlier) + 1) % 14
  }

  claim if later.day_number() == earlier.day_number() + 14 { slot(later) == slot(earlier) }
  claim slot(earlier) % 7 + 1 == earlier.weekday()
}

// Lists `count` dates from `first` on, or fewer if the calendar ends.
pub fn dates_from(first: Date, count: Size) -> List<Date> {
  List.filled_by(count, offset => first.plus_days(offset)).filter_map(date => date)
}
