// A child, their guardians, and the schedule that says which of those has them on each day.
import time { Date }
import unicode
import ../share/day_part { DayPart }
import ../share/fortnight

pub type ChildName = Text
  where not it.is_blank() and it.char_count() <= 100, "Enter a name of up to 100 characters."

pub type Label = Text where it.char_count() <= 40, "Keep this to 40 characters."
pub type Reason = Text where it.char_count() <= 200, "Keep this to 200 characters."

// Someone who is taken off a child is remembered, so that the family's replies stay hidden from
// them even if they work at the school.
pub data Guardian { relation: Label = "", phone: Label = "", is_current: Bool = true }

pub fn Guardian.contact_line(self) -> Text {
  [@relation, @phone].filter(part => not part.is_blank()).join(" · ")
}

// The guardian's id for each of a fortnight's slots, or none where nobody has the child.
pub type Pattern = List<Text?> where it.size == fortnight.days, "A pattern has 14 days."

// A day or a morning that departs from the usual. With no guardian, nobody has the child then.
pub data Swap { guardian_id: Text?, reason: Reason = "" }

pub data Child {
  name: ChildName,
  group: Label = "",  // This is as it was typed, so group children by `group_name()`.
  has_left: Bool = false,
  guardians: Map<Text, Guardian> = Map(),  // by account id
  pattern: Pattern = List.filled(fortnight.days, none),
  swaps: Map<Date, Swap> = Map(),
  morning_swaps: Map<Date, Swap> = Map(),
  // Whom the earlier pattern had on the last days before this one began.
  days_before_pattern: Map<Date, Text?> = Map(),
  revision: Int = 0,  // This goes up with each change, so that an old screen can be told apart.
}

// Names that differ only in the spaces at their ends, or between their words, are one group.
pub fn Child.group_name(self) -> Text { unicode.words(@group).join(" ") }

pub fn Child.has_guardian(self, id: Str) -> Bool {
  claim result == (@guardians.get(id)?.is_current == true)

  @guardians.get(id) is some(guardian) and guardian.is_current
}

pub fn Child.has_ever_had_guardian(self, id: Str) -> Bool { @guardians.has(id) }

// Returns the id of the adult who has the child in that part of a day, or none if nobody does.
pub fn Child.guardian_for(self, when: DayPart) -> Text? {
  claim if result is some(id) { @has_guardian(id) }
  claim if when.part is :after_school { result == @guardian_on(when.date) }

  // A swapped morning is with the swap's guardian or nobody, whoever has the night before.
  claim if when.part is :before_school and @morning_swaps.get(when.date) is some(swap) {
    if swap.guardian_id is some(id) and @has_guardian(id) { result == id } else { result is none }
  }

  // Any other is with whoever had the night before, whoever has the afternoon.
  claim if when.part is :before_school and not @morning_swaps.has(when.date) {
    every eve: Date {
      if eve.day_number() + 1 == when.date.day_number() { result == @guardian_on(eve) }
    }
  }

  if when.part is :after_school { return @guardian_on(when.date) }
  match @morning_swaps.get(when.date) {
    some(swap) => @if_current(swap.guardian_id)
    none => @guardian_the_night_before(when.date)
  }
}

pub fn Child.guardian_the_night_before(self, date: Date) -> Text? {
  @guardian_on(try date.plus_days(-1))
}

// Who has the child after school on `date`, and overnight.
pub fn Child.guardian_on(self, date: Date) -> Text? {
  // A child is never with a stranger, or with someone who has been taken off their record.
  claim if result is some(id) { @has_guardian(id) }

  // On a swapped day they're with the swap's guardian or nobody, whatever the pattern says.
  claim if @swaps.get(date) is some(swap) {
    if swap.guardian_id is some(id) and @has_guardian(id) { result == id } else { result is none }
  }

  spec usual = @days_before_pattern.get(date) else @pattern[fortnight.slot(date)]
  claim if not @swaps.has(date) {
    if usual is some(id) and @has_guardian(id) { result == id } else { result is none }
  }

  match @swaps.get(date) {
    some(swap) => @if_current(swap.guardian_id)
    none => @usual_guardian_on(date)
  }
}

// Who would have the child on `date` if it weren't swapped.
pub fn Child.usual_guardian_on(self, date: Date) -> Text? {
  @if_current(@days_before_pattern.get(date) else @pattern[fortnight.slot(date)])
}

fn Child.if_current(self, guardian_id: Text?) -> Text? {
  if guardian_id is some(id) and @has_guardian(id) { id } else { none }
}

// A new time zone can turn today back by two days, and that day's morning needs the night before.
const days_kept = 3

// The pattern applies from `today`, so today's morning stays with whoever had last night.
pub fn Child.start_pattern(edit self, pattern: Pattern, today: Date) {
  claim identical(self, Child { ..old self, pattern, days_before_pattern: @days_before_pattern })
  claim every date: Date {
    if date >= today { not @days_before_pattern.has(date) }
  }

  claim every date: Date {
    if 1 <= today.day_number() - date.day_number() <= 3 {
      @guardian_on(date) == (old self).guardian_on(date)
    }
  }

  var kept = Map<Date, Text?>()
  for days_ago in 1..=days_kept {
    invariant every date: Date {
      if 1 <= today.day_number() - date.day_number() < days_ago {
        kept.get(date) is some(usual) and usual == @usual_guardian_on(date)
      } else {
        not kept.has(date)
      }
    }

    if today.plus_days(-days_ago) is some(date) { kept[date] = @usual_guardian_on(date) }
  }

  @days_before_pattern = kept
  @pattern = pattern
}

// Their days and mornings go to nobody, and not to another adult, since that's for the office to
// decide. They don't get those back if they're added again.
pub fn Child.remove_guardian(edit self, id: Str) {
  claim not @has_guardian(id)
  claim every other: Text { @guardians.has(other) == (old @guardians).has(other) }
  claim every slot in 0..14 { @pattern[slot] != id }
  claim every _, swap in @swaps { swap.guardian_id != id }
  claim every _, swap in @morning_swaps { swap.guardian_id != id }
  claim every _, usual in @days_before_pattern { usual != id }

  // Everyone else keeps just the days that they had.
  claim every date: Date {
    if (old self).guardian_on(date) == id {
      @guardian_on(date) is none
    } else {
      @guardian_on(date) == (old self).guardian_on(date)
    }
  }

  // And just the mornings.
  claim every when: DayPart {
    if (old self).guardian_for(when) == id {
      @guardian_for(when) is none
    } else {
      @guardian_for(when) == (old self).guardian_for(when)
    }
  }

  if edit @guardians.get(id) is some(guardian) { guardian.is_current = false }
  for slot in 0..fortnight.days {
    if @pattern[slot] == id { @pattern[slot] = none }
  }

  for _, edit swap in @swaps {
    if swap.guardian_id == id { swap.guardian_id = none }
  }

  for _, edit swap in @morning_swaps {
    if swap.guardian_id == id { swap.guardian_id = none }
  }

  for _, edit usual in @days_before_pattern {
    if usual == id { usual = none }
  }
}
