// March 1, 2027 is a Monday, and is the day on which every scene starts.
pub fn march(day: Int) -> Date { Date.of(2027, 3, day) else panic("March has no such day") }

pub fn morning(day: Int) -> DayPart { DayPart { date: march(day), part: :before_school } }

pub fn afternoon(day: Int) -> DayPart { DayPart { date: march(day), part: :after_school } }

// `first` has the week of March 1, and `second` has the week after.
pub fn alternate_weeks(first: Str, second: Str) -> Pattern {
  first_week = fortnight.slot(march(1)) / 7
  List.filled_by(14, slot => some(Text(if slot / 7 == first_week { first } else { second })))
}

pub fn maya() -> Child {
  var child = Child { name: "Maya", pattern: alternate_weeks("dana", "sam") }
  for id in ["dana", "sam"] { child.guardians[id] = Guardian {} }
  child
}

test "the weeks alternate, and change over on Monday" {
  expect maya().guardian_on(march(each(1, 7, 15, 21, 29))) == "dana"
  expect maya().guardian_on(march(each(8, 14, 22, 28))) == "sam"
}

test "the weeks keep alternating through a year that has 53" {
  week_53 = Date { year: 2026, month: 12, day: 31 }
  week_1 = Date { year: 2027, month: 1, day: 7 }
  expect maya().guardian_on(week_53) == "sam" and maya().guardian_on(week_1) == "dana"
}

test "a swap changes one day, and doesn't repeat" {
  var child = maya()
  child.swaps[march(4)] = Swap { guardian_id: "sam" }
  expect child.guardian_on(march(4)) == "sam"
  expect child.guardian_on(march(each(3, 5, 18))) == "dana"
}

test "a removed guardian's days go to nobody, even once they're added again" {
  var child = maya()
  child.swaps[march(4)] = Swap { guardian_id: "sam" }
  child.remove_guardian("sam")
  expect child.has_ever_had_guardian("sam") and not child.has_guardian("sam")
  child.guardians["sam"] = Guardian {}
  expect child.guardian_on(march(each(4, 8))) is none
  expect child.guardian_on(march(5)) == "dana"
}

// ## Mornings

test "a morning is with whoever had the day before, even if that's nobody" {
  var child = maya()
  expect child.guardian_for(morning(8)) == "dana" and child.guardian_for(afternoon(8)) == "sam"
  expect child.guardian_for(morning(each(9, 15))) == "sam"
  child.swaps[march(4)] = Swap { guardian_id: none }
  expect child.guardian_for(morning(4)) == "dana" and child.guardian_for(morning(5)) is none
}

test "the calendar's first morning is nobody's" {
  first = Date { year: 0, month: 1, day: 1 }
  expect maya().guardian_for(DayPart { date: first, part: :before_school }) is none
}

test "new patterns leave today's morning with whoever had last night" {
  var child = maya()
  child.guardians["grandma"] = Guardian {}
  for id in ["grandma", "sam"] {
    child.start_pattern(alternate_weeks(id, id), march(8))
    expect child.guardian_for(morning(8)) == "dana"
    expect child.guardian_for(afternoon(8)) == id and child.guardian_for(morning(9)) == id
  }

  child.start_pattern(alternate_weeks("dana", "dana"), march(9))
  expect child.guardian_for(morning(9)) == "sam"
}

test "a removed guardian doesn't get back a morning that an earlier pattern gave them" {
  var child = maya()
  child.start_pattern(alternate_weeks("sam", "sam"), march(8))
  child.remove_guardian("dana")
  child.guardians["dana"] = Guardian {}
  expect child.guardian_for(morning(8)) is none
}
