// The common ways in which two households share a fortnight.
import /share/fortnight { Slot }

// `days` runs from this week's Monday, with an A for the first adult and a B for the second.
pub table Arrangement | label: Str            | days: Str {
  alternate_weeks     | "Alternate weeks"     | "AAAAAAABBBBBBB"
  two_two_three       | "2-2-3"               | "AABBAAABBAABBB"
  two_two_five_five   | "2-2-5-5"             | "AABBAAAAABBBBB"
  alternate_weekends  | "Every other weekend" | "AAAAAAAAAAABBB"
  one_home            | "Every day"           | "AAAAAAAAAAAAAA"
}

// `monday` is the slot of this week's Monday.
pub fn Arrangement.gives_to_first(self, slot: Slot, monday: Slot) -> Bool {
  @days[(slot - monday).floor_mod(fortnight.days)] == 'A'
}

expect Arrangement.all.all(arrangement => arrangement.days.size == fortnight.days)

test "the first adult has this week, whichever half of the fortnight that is" {
  monday = each(0, 7)
  expect Arrangement.alternate_weeks.gives_to_first(monday + 6, monday)
  expect not Arrangement.alternate_weeks.gives_to_first(7 - monday, monday)
}
