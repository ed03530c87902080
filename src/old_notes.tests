import ./child { afternoon, march, maya }
import ./routing
import ./state { State }

// Returns the departures of a note for March 4 that was saved as version 1 with these events.
fn upgraded(events: [EventV3]) -> List<(Text, DepartureV2)> {
  history = events.map(event => EntryV3 { at: march(1).start_of_day(), event })
  saved = NoteV1 {
    child_id: "maya",
    author_id: "tess",
    date: march(4),
    kind: :bring,
    text: "Boots",
    history,
  }

  saved.departures().map((id, left) => (id, left))
}

fn swapped_in(round: Int) -> DepartureV2 {
  DepartureV2 { date: march(4), cause: :schedule_changed, round }
}

test "an old note keeps a departure by a swap, unless it came back" {
  expect upgraded([:sent("dana")]).is_empty()
  expect upgraded([
    :sent("dana"), :acknowledged("dana"), :sent("sam"), :edited("tess"), :sent("sam"),
  ]) == [("dana", swapped_in(2))]
  expect upgraded([:sent("dana"), :sent("sam"), :sent(none), :sent("dana")])
    == [("sam", swapped_in(3))]
}

test "an old note has no departure by an edit, which would be under its new day" {
  expect upgraded([:sent("dana"), :edited("tess"), :sent("sam")]).is_empty()
}

fn second_version() -> NoteV2 {
  NoteV2 { child_id: "maya", author_id: "tess", date: march(8), kind: :bring, text: "Boots" }
}

test "a note that had one departure for each adult keeps each under its day" {
  var saved = second_version()
  saved.departures["dana"] = DepartureV2 { date: march(4), cause: :day_changed, round: 2 }
  saved.departures["sam"] = DepartureV2 { date: march(8), cause: :schedule_changed, round: 3 }
  expect saved.departures_by_day().map((key, left) => (key.0, key.1.day, left.cause, left.round))
    == [("dana", 4, :day_changed, 2), ("sam", 8, :schedule_changed, 3)]
}

// Returns whom the office had told about March 8, for a note that was saved with these events.
fn told_after(events: [EventV3]) -> List<Words> {
  history = events.map(event => EntryV3 { at: march(1).start_of_day(), event })
  NoteV2 { ..second_version(), history }.told().get(march(8)) else []
}

test "an old note remembers the calls since its last edit, unless it was already withdrawn" {
  (grandma, jo) = (EventV3.passed_on("olive", "Grandma"), EventV3.passed_on("olive", "Jo"))
  expect told_after([:sent(none), grandma, :sent("sam"), jo]) == ["Grandma", "Jo"]
  expect told_after([:sent(none), grandma, :edited("tess"), :sent(none), jo]) == ["Jo"]
  expect told_after([:sent(none), grandma, :withdrawn("tess")]).is_empty()
}

test "a note from before days had parts is for after school, as are its departures and calls" {
  at = march(1).start_of_day()
  events: List<EventV3> = [:sent("sam"), :acknowledged("sam"), :called_back("olive", march(3))]
  var saved = NoteV3 {
    child_id: "maya",
    author_id: "tess",
    date: march(8),
    kind: :bring,
    text: "Boots",
    recipient_id: "sam",
    round: 3,
    acknowledged_by: "sam",
    history: events.map(event => EntryV3 { at, event }),
  }

  left = Departure { cause: :day_changed, round: 3 }
  saved.departures[("dana", march(4))] = left
  saved.told[march(4)] = ["Phoned Dana"]

  note = saved.with_part()
  expect note.is_addressed_to("sam", afternoon(8))
  expect note.round == 3 and note.acknowledged_by == "sam"
  expect note.history.map(it => it.event)
    == [:sent("sam"), :acknowledged("sam"), :called_back("olive", afternoon(3))]
  expect note.departures.size == 1 and note.departures.get(("dana", afternoon(4))) == left
  expect note.told.size == 1 and (note.told.get(afternoon(4)) else []) == ["Phoned Dana"]

  // Dana has that morning, but the note doesn't start a new round, which is what would be emailed.
  var db = State {}
  db.notes.put("boots", note)
  routing.save_child(edit db, "maya", maya(), at)
  expect db.notes.get("boots") == note
}
