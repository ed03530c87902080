// How emails and a note's history word a day. They're read later, so unlike the page they never say
// "Today" or "Tomorrow".
import time { Date }
import zone
import ../share/day_part { DayPart }

// As in "Thursday, March 4".
pub fn long_date(date: Date) -> Text { zone.format("%A, %B %-d", date.start_of_day()) }

// As in "Thursday, March 4, before school".
pub fn long_date_and_part(when: DayPart) -> Text { "{long_date(when.date)}, {when.part.phrase}" }
