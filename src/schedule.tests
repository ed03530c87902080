import tasks
import test_tabs { BrowserTab, css }
import server/scenarios
import ../share/day_part { Part }
import ./cast { Cast }
import ./child { alternate_weeks, march, morning }
import ./main { play }

with scenarios

test "the office fills in a 2-2-3 pattern, changes a day of it, and saves it" with test_tabs {
  play(() => {
    the = Cast()
    tab = the.office.open_tab("/children/{the.maya}")
    tab.click("2-2-3")
    tab.type("Sun 14", "Nobody")
    expect tab.is_visible("Not saved yet")
    tab.click("Save pattern")
    expect not tab.is_visible("Not saved yet")

    // The week of March 1 is the second half of the fortnight.
    (d, s) = (some(the.dana_id), some(the.sam_id))
    expect the.pattern() == [s, s, d, d, s, s, none, d, d, s, s, d, d, d]
  })
}

test "a pattern from an old screen doesn't undo a newer one" {
  play(() => {
    the = Cast()
    seen = the.pattern()
    the.set_pattern(alternate_weeks(the.sam_id, the.dana_id))
    late_edit = Server.schedule.set_pattern(the.maya, Edit.of(seen, List.filled(14, none)))
    expect the.office.send(late_edit) fails e and e.code == "changed_elsewhere"
  })
}

test "only the office sets a pattern, and only with the child's own guardians" {
  play(() => {
    the = Cast()
    expect the.set_pattern(alternate_weeks(the.dana_id, the.teacher_id)) fails e
      and e.message == "That adult isn't one of Maya's guardians."

    change = Edit.of(the.pattern(), alternate_weeks(the.dana_id, the.dana_id))
    for other in [the.teacher, the.dana] {
      expect other.send(Server.schedule.set_pattern(the.maya, change)) fails e
        and e.kind is :forbidden
    }
  })
}

// ## Swapped days

// Spells out the calendar, with the first letter of whoever has each day.
fn initials(tab: BrowserTab) -> Text {
  tab.texts(css(".day strong")).map(name => Text(name.first_bytes(1))).join("")
}

test "the office swaps three days, and then gives one back" with test_tabs {
  play(() => {
    the = Cast()
    tab = the.office.open_tab("/children/{the.maya}")
    expect initials(tab) == "DDDDDDDSSSSSSSDDDDDDDSSSSSSS"

    tab.click(css(".day small", text: "Mar 4"))
    tab.type("Last day of the swap", "2027-03-06")
    tab.type("Reason (only the office sees this)", "Work trip")
    tab.click("Swap")
    expect initials(tab) == "DDDSSSDSSSSSSSDDDDDDDSSSSSSS"

    tab.click(css(".day small", text: "Mar 5"))
    expect tab.is_visible("Sam has this day, in place of Dana. Reason: Work trip")
    tab.click("Back to the pattern")
    expect initials(tab) == "DDDSDSDSSSSSSSDDDDDDDSSSSSSS"

    the.swap(march(30), none)
    tab.click("Later weeks")
    expect initials(tab) == "DNDDDDDSSSSSSSDDDDDDDSSSSSSS"
  })
}

test "the office fills in every other weekend, or 2-2-5-5" with test_tabs {
  (arrangement, expected) =
    each(("Every other weekend", "DDDDDDDDDDDSSS"), ("2-2-5-5", "DDSSDDDDDSSSSS"))
  play(() => {
    the = Cast()
    tab = the.office.open_tab("/children/{the.maya}")
    tab.click(arrangement)
    tab.click("Save pattern")
    expect initials(tab) == "{expected}{expected}"

    for day in [12, 15] { _ = the.post_for(morning(day), "Pack boots") }
    expect the.board().map(it => it.recipient)
      == [if arrangement == "2-2-5-5" { "Sam" } else { "Dana" }, "Sam"]
  })
}

test "a swap covers up to 100 days, and so the morning after them" with test_tabs {
  play(() => {
    the = Cast()
    tab = the.office.open_tab("/children/{the.maya}")
    tab.click(css(".day small", text: "Today"))
    tab.type("Give it to", "Sam")
    tab.type("Last day of the swap", "2027-06-09")
    tab.click("Swap")
    expect tab.is_visible("Swap up to 100 days at a time.")
    tab.type("Last day of the swap", "2027-06-08")
    tab.click("Swap")
    expect initials(tab) == "S".repeat(28)

    for (day, part) in [(8, Part.after_school), (9, :before_school), (9, :after_school)] {
      _ = the.post_for(DayPart { date: Date { year: 2027, month: 6, day }, part }, "Pack boots")
    }

    expect the.board().map(it => it.recipient) == ["Sam", "Sam", "Dana"]
  })
}

test "in the middle of a week, the calendar starts at today, under its weekday" with test_tabs {
  play(() => {
    the = Cast()
    scenarios.move_clock(48h)
    tab = the.office.open_tab("/children/{the.maya}")
    expect initials(tab) == "DDDDDSSSSSSSDDDDDDDSSSSSSS"
    expect tab.texts(css(".calendar > small"))[2] == "Wed"
    expect (tab.attribute(css(".day.today"), "style") else "").contains("grid-column: 3")
  })
}

test "a swap is refused if it's in the past, backwards, too long or to a stranger" {
  play(() => {
    the = Cast()
    yesterday = Date { year: 2027, month: 2, day: 28 }
    next_year = Date { year: 2028, month: 3, day: 4 }
    for (span, refusal) in [
      (Span { first: yesterday, last: march(2) }, "That day has already passed."),
      (Span { first: march(4), last: march(3) }, "The last day can't be before the first."),
      (Span { first: march(4), last: next_year }, "Swap up to 100 days at a time."),
    ] {
      swapping = Server.schedule.swap(the.maya, the.seen_calendar(), span, the.sam_id, "")
      expect the.office.send(swapping) fails e and e.message == refusal
    }

    expect the.swap(march(4), the.teacher_id) fails e and e.kind is :invalid
  })
}

test "of two swaps made from the same calendar at once, one is saved and one is refused" {
  play(() => {
    the = Cast()
    swaps = [the.swapping(march(4), the.sam_id), the.swapping(march(4), none)]
    replies = tasks.map_index(2, i => the.office.post_call(swaps[i]))
    expect replies.count(reply => reply.status() == 200) == 1
    expect replies.count(reply => reply.contains("Someone has just changed")) == 1
  })
}

test "only the office swaps days" {
  play(() => {
    the = Cast()
    undoing = Server.schedule.undo_swap(the.maya, the.seen_calendar(), Span {
      first: march(4),
      last: march(4),
    })

    for other in [the.teacher, the.sam] {
      expect other.send(the.swapping(march(4), the.sam_id)) fails e and e.kind is :forbidden
      expect other.send(undoing) fails e and e.kind is :forbidden
    }
  })
}

// ## Swapped mornings

test "the office swaps a morning alone, and then undoes that" with test_tabs {
  play(() => {
    the = Cast()
    (tab, mornings) = (the.office.open_tab("/children/{the.maya}"), css(".morning .name"))

    // Those are the mornings of March 1, 8, 15 and 22, which differ from their days.
    expect tab.texts(mornings) == ["Nobody", "Dana", "Sam", "Dana"]
    tab.click(css(".day small", text: "Mar 4"))
    tab.type("What to swap", "The morning alone")
    expect not tab.is_visible("Last day of the swap") and not tab.is_visible("Undo the swap")
    tab.type("Reason (only the office sees this)", "Dentist")
    tab.click("Swap")
    expect tab.texts(mornings) == ["Nobody", "Sam", "Dana", "Sam", "Dana"]
    expect initials(tab) == "DDDDDDDSSSSSSSDDDDDDDSSSSSSS"

    tab.click(css(".day small", text: "Mar 4"))
    expect tab.texts(css(".who-has"))
      == ["Sam has the morning, in place of Dana. Reason: Dentist", "Dana has this day."]
    tab.type("What to swap", "The morning alone")
    tab.click("Undo the swap")
    expect tab.texts(mornings) == ["Nobody", "Dana", "Sam", "Dana"]
  })
}

test "the calendar names a swapped morning's adult, even if they have the day too" with test_tabs {
  play(() => {
    the = Cast()
    the.swap_morning(march(1), the.dana_id)
    the.swap_morning(march(8), none)
    tab = the.office.open_tab("/children/{the.maya}")
    expect tab.texts(css(".morning .name")) == ["Dana", "Nobody", "Sam", "Dana"]
  })
}

test "only the office swaps a morning, from today on, to a guardian, on a current calendar" {
  play(() => {
    the = Cast()
    changes = [the.swapping_morning(march(5), the.sam_id), the.undoing_morning_swap(march(5))]
    for change in changes {
      for other in [the.teacher, the.sam] {
        expect other.send(change) fails e and e.kind is :forbidden
      }
    }

    yesterday = Date { year: 2027, month: 2, day: 28 }
    for change in [
      the.swapping_morning(yesterday, the.sam_id),
      the.undoing_morning_swap(yesterday),
    ] {
      expect the.office.send(change) fails e and e.message == "That day has already passed."
    }

    expect the.swap_morning(march(5), the.teacher_id) fails e
      and e.message == "That adult isn't one of Maya's guardians."

    the.swap(march(4), the.sam_id)
    for change in changes {
      expect the.office.send(change) fails e and e.code == "changed_elsewhere"
    }
  })
}

test "if a morning and its night are swapped from the same calendar at once, one is refused" {
  play(() => {
    the = Cast()
    _ = the.post_for(morning(5), "Pack boots")
    swaps = [the.swapping(march(4), the.sam_id), the.swapping_morning(march(5), none)]
    statuses = tasks.map_index(2, i => the.office.post_call(swaps[i]).status())
    expect statuses.count(status => status == 200) == 1
    expect the.board()[0].recipient == if statuses[0] == 200 { "Sam" } else { "" }
  })
}
