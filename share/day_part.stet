// A day has two parts, and a child may be with a different adult in each.
import time { Date }

pub table Part  | title: Str      | phrase: Str {
  before_school | "Before school" | "before school"
  after_school  | "After school"  | "after school"
}

// One part of one day. There are no clock times, so both last until their date has passed.
pub data DayPart { date: Date, part: Part }

pub fn parts_of(date: Date) -> List<DayPart> {
  claim every part: Part { result.has(DayPart { date, part }) }

  [DayPart { date, part: :before_school }, DayPart { date, part: :after_school }]
}

// Within a day, the morning comes first.
pub fn DayPart.order(self) -> (Date, Int) { (@date, Int(@part)) }
