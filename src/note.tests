import ./child { march }

// Returns the departures of a note for March 4 that was saved as version 1 with these events.
fn upgraded(events: [Event]) -> List<(Text, Departure)> {
  history = events.map(event => Entry { at: march(1).start_of_day(), event })
  saved = NoteV1 {
    child_id: "maya",
    author_id: "tess",
    date: march(4),
    kind: :bring,
    text: "Boots",
    history,
  }

  saved.departures().map((id, left) => (id, left))
}

fn swapped_in(round: Int) -> Departure {
  Departure { date: march(4), cause: :schedule_changed, round }
}

test "an old note keeps the line of an adult who lost it to a swap, unless it came back" {
  expect upgraded([:sent("dana")]).is_empty()
  expect upgraded([
    :sent("dana"), :acknowledged("dana"), :sent("sam"), :edited("tess"), :sent("sam"),
  ]) == [("dana", swapped_in(2))]
  expect upgraded([:sent("dana"), :sent("sam"), :sent(none), :sent("dana")])
    == [("sam", swapped_in(3))]
}

test "an old note has no line under its new day for an adult who lost it to an edit" {
  expect upgraded([:sent("dana"), :edited("tess"), :sent("sam")]).is_empty()
}
