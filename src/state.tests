// These tests break each rule in `State.rules` on purpose. The mutations never do, so nothing else
// would notice if a rule were weakened or removed.
import ./child { Swap, afternoon, alternate_weeks, march, maya }
import ./note { Cause, Departure }
import ./routing

pub fn on_march(day: Int) -> Moment { march(day).start_of_day() + 9h }

pub fn boots() -> Note {
  Note {
    child_id: "maya",
    author_id: "tess",
    date: march(4),
    part: :after_school,
    kind: :bring,
    text: "Pack boots",
  }
}

// Dana has Maya on March 4, and has Tess's note for that day.
pub fn sample_state() -> State {
  var db = State {}
  for id in ["dana", "sam", "tess"] { db.people.put(id, Person { name: id, has_joined: true }) }
  db.children.put("maya", maya())
  routing.send(edit db, "boots", boots(), on_march(1))
  db.replies.put(("boots", "first"), reply_in("dana"))
  db
}

fn reply_in(guardian_id: Str) -> Private<Reply> {
  Private(guardian_id, Reply { author_id: guardian_id, at: on_march(1), text: "Will do" })
}

// Returns the name of the first rule that this edit breaks, if any.
fn broken_by(user_id: Str, role: Role, day: Int = 1, make_edit: fn(edit State)) -> Text? {
  broken_from(sample_state(), user_id, role, day, make_edit)
}

fn broken_from(
  before: State,
  user_id: Str,
  role: Role,
  day: Int,
  make_edit: fn(edit State),
) -> Text? {
  var after = copy before, tx = saved_state.fake_tx(user_id, on_march(day), role.rank)
  make_edit(edit after)
  saved_state.run_rules(before, after, edit tx)
  tx.broken_rule.map(rule => "{rule.text()}")
}

fn change_boots(edit db: State, change: fn(Note) -> Note) {
  db.notes.put("boots", change(db.notes.get("boots") else panic("it's in the sample")))
}

fn swapped_to_sam() -> Child {
  var swapped = maya()
  swapped.swaps[march(4)] = Swap { guardian_id: "sam" }
  swapped
}

test "only the office changes another's account" {
  ann = Person { name: "Ann" }
  expect broken_by("ann", :guardian, db => db.people.put("ann", ann)) is none
  expect broken_by("olive", :office, db => db.people.put("ann", ann)) is none
  expect broken_by("bo", each(:guardian, :teacher), db => db.people.put("ann", ann))
    == "only the office changes another's account"
}

test "only the office changes the records" {
  role = each(Role.all)
  expected: Text? = if role is :office | :admin {
    none
  } else {
    "only the office changes the records"
  }

  expect broken_by("ann", role, db => db.children.put("leo", Child { name: "Leo" })) == expected
  expect broken_by("ann", role, db => { db.school.zone = "Asia/Tokyo" }) == expected
}

test "a child is kept, with everyone who was their guardian" {
  rule = "a child is kept, with everyone who was their guardian"
  expect broken_by("olive", :office, db => db.children.remove("maya")) == rule

  var child = maya()
  child.remove_guardian("sam")
  expect broken_by("olive", :office, db => db.children.put("maya", child)) is none
  _ = child.guardians.swap_remove("sam")
  expect broken_by("olive", :office, db => db.children.put("maya", child)) == rule
}

test "last night stays with whoever had it" {
  rule = "last night stays with whoever had it"
  traded = alternate_weeks("sam", "dana")
  var child = maya()
  child.start_pattern(traded, march(8))
  expect broken_by("olive", :office, day: 8, db => db.children.put("maya", child)) is none

  (id, changed) = each(("maya", Child { ..maya(), pattern: traded }), ("twin", maya()))
  expect broken_by("olive", :office, day: 8, db => db.children.put(id, changed)) == rule
}

test "a note goes to the adult who has the child then" {
  astray = boots().sent_to(each(some(Text("sam")), none), on_march(1))
  expect broken_by("tess", :teacher, db => db.notes.put("new", astray))
    == "a note goes to the adult who has the child then"
}

test "a morning's note goes to the night's adult, and not the afternoon's" {
  to = each("dana", "sam")
  sent = Note { ..boots(), date: march(8), part: :before_school }.sent_to(Text(to), on_march(1))
  expect broken_by("tess", :teacher, db => db.notes.put("new", sent))
    == if to == "dana" {
      none
    } else {
      some(Text("a note goes to the adult who has the child then"))
    }
}

test "notes move when the schedule changes" {
  expect broken_by("olive", :office, db => db.children.put("maya", swapped_to_sam()))
    == "notes move when the schedule changes"
  expect broken_by(
    "olive",
    :office,
    db => routing.save_child(edit db, "maya", swapped_to_sam(), on_march(1)),
  ) is none
}

test "a past day's notes stay as they were" {
  (id, day) = (each("boots", "new"), each(4, 5))
  broken = broken_by("tess", :teacher, day: day, db => {
    routing.send_again(edit db, id, Note { ..boots(), text: "Pack a hat", round: 1 }, on_march(day))
  })

  expect broken == if day == 5 { some(Text("a past day's notes stay as they were")) } else { none }
}

test "a note that moves or changes needs a fresh acknowledgment" {
  rule = "a note that moves or changes needs a fresh acknowledgment"
  expect broken_by("tess", :teacher, db => change_boots(edit db, it => Note { ..it, text: "Hat" }))
    == rule
  expect broken_by("tess", :teacher, db => change_boots(edit db, it => Note {
    ..it,
    part: :before_school,
  })) == rule

  expect broken_by("olive", :office, db => {
    db.children.put("maya", swapped_to_sam())
    change_boots(edit db, it => Note {
      ..it,
      recipient_id: "sam",
      round: 2,
      acknowledged_by: "sam",
    })
  }) == rule
}

test "a note is only sent again if it moves or changes" {
  expect broken_by(
    "olive",
    :office,
    db => change_boots(edit db, it => it.sent_to("dana", on_march(1))),
  ) == "a note is only sent again if it moves or changes"
}

test "an acknowledgment stands until the note is sent again" {
  var before = sample_state()
  change_boots(edit before, it => Note {
    ..it.acknowledged("dana", on_march(1)),
    is_passed_on: true,
  })

  clears_acknowledgment = each(true, false)
  expect broken_from(before, each("dana", "olive"), :office, 1, db => {
    change_boots(edit db, it => {
      if clears_acknowledgment {
        Note { ..it, acknowledged_by: none }
      } else {
        Note { ..it, is_passed_on: false }
      }
    })
  }) == "an acknowledgment stands until the note is sent again"
}

fn put_off_boots(edit db: State) {
  routing.send_again(edit db, "boots", Note { ..boots(), date: march(8), round: 1 }, on_march(1))
}

test "a departure is recorded, with its adult and its day" {
  expect broken_by("tess", :teacher, db => put_off_boots(edit db)) is none
  (id, day, cause, round) = each(
    ("sam", 4, Cause.day_changed, 2),
    ("dana", 8, Cause.day_changed, 2),
    ("dana", 4, Cause.schedule_changed, 2),
    ("dana", 4, Cause.day_changed, 1),
  )
  var departures = Map<(Text, DayPart), Departure>()
  departures[(id, afternoon(day))] = Departure { cause, round }
  expect broken_by("tess", :teacher, db => {
    put_off_boots(edit db)
    change_boots(edit db, it => Note { ..it, departures })
  }) == "a departure is recorded, with its adult and its day"
}

test "a change of day is recorded as a departure, even if the note's adult keeps it" {
  expect broken_by("tess", :teacher, db => {
    moved = each(Note { ..boots(), date: march(5) }, Note { ..boots(), part: :before_school })
    change_boots(edit db, it => Note { ..moved, round: it.round }.sent_to("dana", on_march(1)))
  }) == "a departure is recorded, with its adult and its day"
}

test "a departure lasts until the note comes back" {
  rule = "a departure lasts until the note comes back"
  var before = sample_state()
  put_off_boots(edit before)
  expect broken_from(before, "tess", :teacher, 1, db => {
    change_boots(edit db, it => Note { ..it, is_withdrawn: true, departures: Map() })
  }) == rule

  expect broken_from(before, "tess", :teacher, 1, db => {
    change_boots(edit db, it => {
      var back = Note { ..it, date: march(4) }.sent_to("dana", on_march(1))
      back.departures[("sam", afternoon(8))] = Departure { cause: :day_changed, round: 3 }
      back
    })
  }) == rule

  // It's back with Dana, but on another day.
  expect broken_from(before, "tess", :teacher, 1, db => {
    routing.send_again(edit db, "boots", Note { ..boots(), date: march(5), round: 2 }, on_march(1))
    change_boots(edit db, it => {
      var back = it
      _ = back.departures.swap_remove(("dana", afternoon(4)))
      back
    })
  }) == rule
}

fn with_departure(saved: Note, id: Str) -> Note {
  var marked = saved
  marked.departures[(id, afternoon(4))] = Departure { cause: :day_changed, round: saved.round }
  marked
}

test "only an adult whom a note has left has a departure" {
  rule = "only an adult whom a note has left has a departure"
  id = each("dana", "sam", "rosa")
  expect broken_by("tess", :teacher, db => change_boots(edit db, it => with_departure(it, id)))
    == rule
  expect broken_by("tess", :teacher, db => {
    routing.send(edit db, "new", with_departure(boots(), id), on_march(1))
  }) == rule

  // This one does leave Dana, for Sam.
  expect broken_by("tess", :teacher, db => {
    put_off_boots(edit db)
    change_boots(edit db, it => with_departure(it, id))
  }) == if id == "dana" { none } else { some(Text(rule)) }
}

test "someone who is taken off a child can't acknowledge a past day's note, or reply to it" {
  var before = sample_state(), child = maya()
  child.remove_guardian("dana")
  routing.save_child(edit before, "maya", child, on_march(5))
  expect broken_from(before, "dana", :guardian, 5, db => {
    change_boots(edit db, it => it.acknowledged("dana", on_march(5)))
  }) == "only the adult who has a note acknowledges it"

  expect broken_from(before, "dana", :guardian, 5, db => add_danas_reply(edit db))
    == "a reply is between the school and the note's guardian"
}

test "only the adult who has a note acknowledges it" {
  user_id = each("dana", "sam", "olive")
  broken = broken_by(
    user_id,
    :admin,
    db => change_boots(edit db, it => it.acknowledged("dana", on_march(1))),
  )
  expect (broken == "only the adult who has a note acknowledges it") == (user_id != "dana")
}

test "only staff post notes, in their own name" {
  rule = "only staff post notes, in their own name"
  (user_id, role) = each(("tess", Role.guardian), ("olive", Role.office))
  expect broken_by(user_id, role, db => routing.send(edit db, "new", boots(), on_march(1))) == rule
}

test "only its author or the office changes a note" {
  rule = "only its author or the office changes a note"
  reworded = Note { ..boots(), text: "Hat", round: 1 }
  expect broken_by(
    "theo",
    :teacher,
    db => routing.send_again(edit db, "boots", reworded, on_march(1)),
  ) == rule
  expect broken_by("dana", :guardian, db => change_boots(edit db, it => Note {
    ..it,
    is_withdrawn: true,
  })) == rule
}

test "only the office marks a note as passed on" {
  expect broken_by("tess", :teacher, db => change_boots(edit db, it => Note {
    ..it,
    is_passed_on: true,
  })) == "only the office marks a note as passed on"
}

test "a call is remembered until the office has called back" {
  rule = "a call is remembered until the office has called back"
  expect broken_by("olive", :office, db => change_boots(edit db, it => Note {
    ..it,
    is_passed_on: true,
  })) == rule

  (user_id, role, is_withdrawn, is_recorded, expected) = each<(Text, Role, Bool, Bool, Text?)>(
    ("olive", :office, true, true, none),
    ("tess", :teacher, true, true, rule),
    ("olive", :office, false, true, rule),
    ("olive", :office, true, false, rule),
  )
  var before = sample_state()
  change_boots(edit before, it => Note {
    ..it.passed_on("olive", "Phoned", on_march(1)),
    is_withdrawn,
  })

  expect broken_from(before, user_id, role, 1, db => change_boots(edit db, it => {
    if is_recorded {
      it.called_back(user_id, afternoon(4), on_march(1))
    } else {
      Note { ..it, told: Map() }
    }
  })) == expected
}

test "no note is deleted" {
  expect broken_by("tess", :admin, db => db.notes.remove("boots"))
    == "a note is kept, with its child and its author"
}

test "the office can't take over a note, or make it about another child" {
  var before = sample_state()
  before.children.put("twin", maya())
  taken =
    each(Note { ..boots(), author_id: "olive", text: "Hat" }, Note { ..boots(), child_id: "twin" })
  expect broken_from(before, "olive", :office, 1, db => {
    routing.send_again(edit db, "boots", Note { ..taken, round: 1 }, on_march(1))
  }) == "a note is kept, with its child and its author"
}

test "a withdrawn note stays as it was" {
  var before = sample_state()
  change_boots(edit before, it => Note { ..it, is_withdrawn: true })
  expect broken_from(before, "tess", :teacher, 1, db => {
    change_boots(edit db, it => Note { ..it, is_withdrawn: false })
  }) == "a withdrawn note stays as it was"

  expect broken_from(before, "olive", :office, 1, db => {
    change_boots(edit db, it => Note { ..it, history: [] })
  }) == "a withdrawn note stays as it was"

  expect broken_from(before, "olive", :office, 1, db => {
    db.children.put("maya", swapped_to_sam())
    routing.send_again(
      edit db,
      "boots",
      Note { ..boots(), round: 1, is_withdrawn: true },
      on_march(1),
    )
  }) == "a withdrawn note stays as it was"
}

fn add_danas_reply(edit db: State) {
  db.replies.put(("boots", "second"), reply_in("dana"))
  db.unread.put(("boots", "dana"), on_march(1))
}

test "a reply is between the school and the note's guardian" {
  rule = "a reply is between the school and the note's guardian"
  key = ("boots", "second")
  expect broken_by("dana", :teacher, db => add_danas_reply(edit db)) is none
  expect broken_by("tess", :teacher, db => db.replies.put(key, reply_in("dana"))) is none
  expect broken_by("sam", :admin, db => db.replies.put(key, reply_in("dana"))) == rule
  expect broken_by("sam", :guardian, db => db.replies.put(key, reply_in("sam"))) == rule
}

test "no reply is changed, moved or deleted" {
  expect broken_by("dana", :admin, db => db.replies.remove(("boots", "first")))
    == "no reply is changed, moved or deleted"
}

test "a guardian never takes a thread past its limit" {
  (user_id, role, size, expected) = each<(Text, Role, Int, Text?)>(
    ("dana", :guardian, 50, none),
    ("dana", :guardian, 51, "a guardian never takes a thread past its limit"),
    ("tess", :teacher, 51, none),
  )
  expect broken_by(user_id, role, db => {
    for i in 1..size { db.replies.put(("boots", "reply {i}"), reply_in("dana")) }
    if user_id == "dana" { db.unread.put(("boots", "dana"), on_march(1)) }
  }) == expected
}

test "a reply is new until staff who may read it have done so" {
  rule = "a reply is new until staff who may read it have done so"
  expect broken_by("dana", :guardian, db => db.replies.put(("boots", "second"), reply_in("dana")))
    == rule
  expect broken_by("sam", :guardian, db => db.unread.put(("boots", "dana"), on_march(1))) == rule

  var before = sample_state()
  add_danas_reply(edit before)
  (user_id, role, expected) = each<(Text, Role, Text?)>(
    ("tess", :teacher, none),
    ("olive", :office, none),
    ("theo", :teacher, rule),
    ("sam", :admin, rule),
  )
  expect broken_from(before, user_id, role, 1, db => db.unread.remove(("boots", "dana")))
    == expected
}

test "no row points at nothing" {
  orphan = Note { ..boots(), child_id: "leo" }
  expect broken_by("tess", :teacher, db => routing.send(edit db, "new", orphan, on_march(1)))
    == "a note's child exists"
  expect broken_by("dana", :guardian, db => db.unread.put(("hat", "dana"), on_march(1)))
    == "a new reply's note exists"
}
