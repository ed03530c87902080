import ./child { afternoon, morning }

fn danas(occasion: Occasion) -> Notice {
  Notice { note_id: "boots", guardian_id: "dana", occasion }
}

test "each kind of waiting email keeps the JSON that it's saved as" {
  (occasion, ending) = each<(Occasion, Text)>(
    (:note_sent(2), `{"note_sent":2},"from_part":"after_school"}`),
    (:answered, `"answered","from_part":"after_school"}`),
    (:withdrawn, `"withdrawn","from_part":"after_school"}`),
    (:day_changed(morning(4), 2), `{"day_changed":["2027-03-04",2]},"from_part":"before_school"}`),
    (
      :day_returned(morning(4), 2),
      `{"day_returned":["2027-03-04",2]},"from_part":"before_school"}`,
    ),
  )
  saved = `{"note_id":"boots","guardian_id":"dana","occasion":` + ending
  expect json.encode(SavedNotice(danas(occasion))) == saved
  expect json.decode_saved<SavedNotice>(saved).opened() == danas(occasion)
}

test "a change of plan that was queued before days had parts is about after school" {
  saved = `{"note_id":"boots","guardian_id":"dana","occasion":{"day_changed":["2027-03-04",2]}}`
  expect json.decode_saved<SavedNotice>(saved).opened() == danas(:day_changed(afternoon(4), 2))
}
