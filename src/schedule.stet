// Each child's pattern, swapped days and swapped mornings, which the office keeps.
import calls { Edit, Seen }
import time { Date }
import server/backend { Now, Tx, User }
import ../share/day_part { DayPart }
import ../share/fortnight
import ./access
import ./child { Child, Pattern, Reason, Swap }
import ./guardians
import ./routing
import ./state { State }

export query pattern(user: User, db: State, child_id: Text) -> Pattern {
  access.child_for_office(db, user, child_id).pattern
}

export mutation set_pattern(
  user: User,
  edit db: State,
  edit tx: Tx,
  child_id: Text,
  change: Edit<Pattern>,
) -> Pattern {
  claim keeps_morning_swaps(old db, db, child_id)

  var saved = access.child_for_office(db, user, child_id)
  typed = change.over(saved.pattern)
  for day in typed {
    if day is some(guardian_id) { _ = guardians.current(saved, guardian_id) }
  }

  saved.start_pattern(typed, db.today(tx.now))
  routing.save_child(edit db, child_id, saved, tx.now)
  typed
}

// A morning's swap outlasts new patterns and swaps of days.
spec fn keeps_morning_swaps(before: State, after: State, child_id: Str) -> Bool {
  identical(
    after.children.row(child_id)?.morning_swaps,
    before.children.row(child_id)?.morning_swaps,
  )
}

// ## Swapped days

// Who has one part of a day, and who would if that part weren't swapped.
pub data Turn { guardian_id: Text?, usual_guardian_id: Text?, is_swapped: Bool, reason: Text }

fn Turn.new(guardian_id: Text?, usual_guardian_id: Text?, swapped: Swap?) -> Turn {
  Turn {
    guardian_id,
    usual_guardian_id,
    is_swapped: swapped is not none,
    reason: swapped?.reason else "",
  }
}

pub data Day { key date: Date, before_school: Turn, after_school: Turn }

pub data Calendar { days: List<Day>, revision: Int }

// Gives four weeks, from the Monday of `from` or of today. Days that have passed are left out,
// since the pattern may have been different then.
export query calendar(user: User, db: State, now: Now, child_id: Text, from: Date?) -> Calendar {
  saved = access.child_for_office(db, user, child_id)
  today = db.today(now)
  dates = fortnight.dates_from((from else today).monday(), 2 * fortnight.days)
  days = dates.filter(date => date >= today).map(date => Day {
    date,
    before_school: Turn(
      saved.guardian_for(DayPart { date, part: :before_school }),
      saved.guardian_the_night_before(date),
      saved.morning_swaps.get(date),
    ),
    after_school: Turn(
      saved.guardian_on(date),
      saved.usual_guardian_on(date),
      saved.swaps.get(date),
    ),
  })

  Calendar { days, revision: saved.revision }
}

// A run of days, including both ends.
pub data Span { first: Date, last: Date }

// That's enough for a summer, and stops a mistyped year from swapping every day until then.
const max_swapped_days = 100

fn check_not_past(date: Date, today: Date) {
  if date < today { fail calls.invalid("That day has already passed.") }
}

fn Span.dates(self, today: Date) -> List<Date> {
  claim if succeeds {
    every date in result { date >= today }
  }

  check_not_past(@first, today)
  if @last < @first {
    fail calls.invalid("The last day can't be before the first.")
  }

  if time.days_between(@first, @last) >= max_swapped_days {
    fail calls.invalid("Swap up to {max_swapped_days} days at a time.")
  }

  @first.through(@last)
}

const changed_meanwhile = "Someone has just changed this child's schedule. Check it, and try again."

// `seen` is the revision of the calendar that the office was looking at.
export mutation swap(
  user: User,
  edit db: State,
  edit tx: Tx,
  child_id: Text,
  seen: Seen<Int>,
  span: Span,
  guardian_id: Text?,
  reason: Reason,
) {
  claim keeps_morning_swaps(old db, db, child_id)

  var saved = access.child_for_office(db, user, child_id)
  seen.check_unchanged(saved.revision, message: changed_meanwhile)
  if guardian_id is some(id) { _ = guardians.current(saved, id) }
  spec was = saved
  for date in span.dates(db.today(tx.now)) {
    invariant has_same_past_swaps(was, saved, db.today(tx.now))

    saved.swaps[date] = Swap { guardian_id, reason }
  }

  routing.save_child(edit db, child_id, saved, tx.now)
}

export mutation undo_swap(
  user: User,
  edit db: State,
  edit tx: Tx,
  child_id: Text,
  seen: Seen<Int>,
  span: Span,
) {
  claim keeps_morning_swaps(old db, db, child_id)

  var saved = access.child_for_office(db, user, child_id)
  seen.check_unchanged(saved.revision, message: changed_meanwhile)
  spec was = saved
  for date in span.dates(db.today(tx.now)) {
    invariant has_same_past_swaps(was, saved, db.today(tx.now))

    _ = saved.swaps.swap_remove(date)
  }

  routing.save_child(edit db, child_id, saved, tx.now)
}

spec fn has_same_past_swaps(was: Child, now: Child, today: Date) -> Bool {
  every date: Date {
    if date < today { identical(now.swaps.get(date), was.swaps.get(date)) }
  }
}

// ## Swapped mornings

export mutation swap_morning(
  user: User,
  edit db: State,
  edit tx: Tx,
  child_id: Text,
  seen: Seen<Int>,
  date: Date,
  guardian_id: Text?,
  reason: Reason,
) {
  claim if succeeds {
    date >= db.today(tx.now)
      and db.guardian_for(child_id, DayPart { date, part: :before_school }) == guardian_id
  }

  var saved = access.child_for_office(db, user, child_id)
  seen.check_unchanged(saved.revision, message: changed_meanwhile)
  if guardian_id is some(id) { _ = guardians.current(saved, id) }
  check_not_past(date, db.today(tx.now))
  saved.morning_swaps[date] = Swap { guardian_id, reason }
  routing.save_child(edit db, child_id, saved, tx.now)
}

export mutation undo_morning_swap(
  user: User,
  edit db: State,
  edit tx: Tx,
  child_id: Text,
  seen: Seen<Int>,
  date: Date,
) {
  var saved = access.child_for_office(db, user, child_id)
  seen.check_unchanged(saved.revision, message: changed_meanwhile)
  check_not_past(date, db.today(tx.now))
  _ = saved.morning_swaps.swap_remove(date)
  routing.save_child(edit db, child_id, saved, tx.now)
}
