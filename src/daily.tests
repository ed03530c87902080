import calls { Edit }
import test_tabs { BrowserTab, css }
import server/scenarios { anonymous, kill, move_clock, start, wait }
import ../share/fortnight
import ./cast { Cast }
import ./child { Pattern, afternoon, march, morning }
import ./guardians
import ./main { play }
import ./people { invited }

with scenarios

// Draws the rows of days, with a # for each one that's all marked as the guardian's, a b for one
// that's only marked before school, and an a for one that's only marked after.
fn marked_days(tab: BrowserTab) -> Text {
  (mornings, afternoons) =
    (tab.texts(css(".morning .sr-only")), tab.texts(css(".afternoon .sr-only")))
  tab.texts(css(".days .sr-only")).map(day => mark(mornings.has(day), afternoons.has(day))).join("")
}

table mark(has_morning: Bool, has_afternoon: Bool) -> Text {
  true  | true  => "#"
  true  | false => "b"
  false | true  => "a"
  false | false => "."
}

test "siblings with different days each have their own row" with test_tabs {
  play(() => {
    the = Cast()
    the.add_child("Ben", guardian_ids: [the.dana_id]).swap(march(9), the.dana_id)
    _ = the.post(march(4), "Pack boots")
    tab = the.dana.open_tab("/")
    expect tab.is_visible("You have Maya after school today") and tab.texts(css(".count")) == ["1"]
    expect marked_days(tab) == "a######b......" + "........ab...."
  })
}

test "each guardian gets the notes for their own days, in order" with test_tabs {
  play(() => {
    the = Cast()
    for (day, text) in [(4, "Pack boots"), (8, "Library book"), (1, "Grazed knee"), (4, "Hat")] {
      _ = the.post(march(day), text)
    }

    (dana, sam) = (the.dana.open_tab("/"), the.sam.open_tab("/"))
    expect dana.is_visible("You have Maya after school today")
      and dana.is_visible("3 notes to acknowledge.")
    expect dana.texts(css("h2")) == ["Today", "Thursday, Mar 4"]
    expect dana.texts(css(".note-text")) == ["Grazed knee", "Pack boots", "Hat"]
    expect marked_days(dana) == "a######b......"
    expect dana.texts(css(".count")) == ["1", "2"]

    expect sam.is_visible("Today isn't one of your days")
    expect sam.texts(css(".note-text")) == ["Library book"]
    expect marked_days(sam) == ".......a######"
  })
}

test "on a phone, a day's count is under its two halves, and covers neither" with test_tabs {
  play(() => {
    the = Cast()
    _ = the.post_for(morning(8), "Pack boots")
    tab = the.dana.open_tab("/")
    tab.resize(390, 844)
    expect tab.texts(css(".count")) == ["1"] and marked_days(tab) == "a######b......"
    (count, days) = (tab.bounding_box(css(".count")), tab.bounding_boxes(css(".halves")))
    expect not days.any(day => day.overlaps(count))
    expect days[7].x <= count.x and count.x + count.width <= days[7].x + days[7].width
    expect days.all(day => day.y == days[7].y and day.height == days[7].height)
  })
}

test "each day's notes and departures are under their part, and an empty part is left out"
    with test_tabs {
  play(() => {
    the = Cast()
    _ = (the.post_for(afternoon(4), "Pickup"), the.post_for(morning(4), "Boots"))
    the.move_to(the.post_for(morning(2), "Hat"), afternoon(2))
    _ = (the.post_for(morning(8), "Book"), the.post_for(afternoon(8), "Club"))
    shown = css("h2, h3, .note-text, .departure")
    expect the.sam.open_tab("/").texts(shown) == ["Monday, Mar 8", "After school", "Club"]
    tab = the.dana.open_tab("/")
    departure =
      "The school has moved a note about Maya to another time, so it no longer applies to this one."
    expect tab.texts(shown).join(" | ")
      == "Tomorrow | Before school | {departure} | After school | Hat | "
        + "Thursday, Mar 4 | Before school | Boots | After school | Pickup | "
        + "Monday, Mar 8 | Before school | Book"
    expect tab.texts(css(".count")) == ["1", "2", "1"]
  })
}

test "the greeting says which parts of today are theirs, for each child" with test_tabs {
  play(() => {
    (the, greeting) = (Cast(), css("h1"))
    move_clock(24h * 6)
    expect the.dana.open_tab("/").texts(greeting) == ["You have Maya today"]
    _ = the.add_child_living_with("Ben", [the.sam_id])
    leo = the.add_child_living_with("Leo", [the.sam_id])
    move_clock(24h)
    dana = the.dana.open_tab("/")
    expect dana.texts(greeting) == ["You have Maya before school today"]
    expect not dana.screen().contains("Sam")
    expect the.sam.open_tab("/").texts(greeting)
      == ["You have Ben and Leo today and Maya after school"]
    leo.swap(march(8), none)
    expect the.sam.open_tab("/").texts(greeting)
      == ["You have Ben today, Leo before school, and Maya after school"]
  })
}

test "an acknowledgment reaches the school through a lost reply and a restart" with test_tabs {
  play(() => {
    the = Cast()
    _ = the.post(march(4), "Pack boots")
    tab = the.dana.open_tab("/")
    tab.set_network(:lost_reply(1))
    tab.click("Got it: Pack boots")
    kill()
    start([])
    wait(45s)
    expect tab.is_visible("You're all caught up.") and tab.count(css(".count")) == 0
    expect the.board()[0].status is :acknowledged
  })
}

test "nobody but its guardian can acknowledge a note, not even the office" {
  play(() => {
    the = Cast()
    _ = the.post(march(4), "Pack boots")
    acknowledging = cast.acknowledging(the.dana)
    for other in [copy the.sam, copy the.teacher, copy the.office, invited("Mal").0] {
      expect other.send(acknowledging) fails e and e.kind is :not_found
    }

    expect anonymous().send(acknowledging) fails e and e.kind is :signed_out
    expect the.board()[0].status is :waiting
  })
}

test "a missed note stays in view until it's acknowledged, on a screen that's left open"
    with test_tabs {
  play(() => {
    the = Cast()
    _ = the.post(march(1), "Grazed knee")
    tab = the.dana.open_tab("/")
    move_clock(24h * 8)
    wait(6m)
    expect tab.is_visible("Tuesday, Mar 9")
    expect tab.is_visible("1 note to acknowledge, including 1 from before today.")
    tab.click("Got it: Grazed knee")
    expect tab.count(css(".note-text")) == 0
    tab.click("Show older notes")
    expect tab.texts(css(".note-text")) == ["Grazed knee"]
  })
}

test "an acknowledged note stays on the list for a week after its day" {
  play(() => {
    the = Cast()
    _ = the.post(march(1), "Grazed knee")
    the.dana.send(cast.acknowledging(the.dana))
    move_clock(24h * 7)
    expect the.dana.send(Server.daily.list(false)).notes.size == 1
    move_clock(24h)
    expect the.dana.send(Server.daily.list(false)).notes.is_empty()
  })
}

test "a child who has left has no row of days, but their notes stay" with test_tabs {
  play(() => {
    the = Cast()
    _ = the.post(march(4), "Collect her coat")
    the.mark_as_left()
    tab = the.dana.open_tab("/")
    expect marked_days(tab) == "" and tab.texts(css(".note-text")) == ["Collect her coat"]
  })
}

test "stepsiblings who have the same name don't share their days or their notes" with test_tabs {
  play(() => {
    the = Cast()
    the.add_child("Maya", group: "Foxes", guardian_ids: [the.dana_id]).swap(march(9), the.dana_id)
    _ = the.post(march(4), "Pack boots")
    tab = the.dana.open_tab("/")
    expect tab.count(css(".morning")) == 7 + 1 and tab.count(css(".afternoon")) == 7 + 1
    expect tab.texts(css(".count")) == ["1"]
  })
}

// One of Dana's children. `days` has true for each of the next 14 that's hers, and the child has a
// note for `note_day` of March.
data Ward { name: WardName, days: [Bool; 14], note_day: NoteDay }
type WardName = ann | bo
type NoteDay = Int where 1 <= it <= 14
type Wards = List<Ward> where it.size <= 3

test "each row of a guardian's days has just its own child's days and notes" (wards: Wards)
    with test_tabs {
  set_time_limit(5m)
  play(() => {
    the = Cast()
    the.office.send(Server.guardians.remove(the.maya, the.dana_id))
    for ward in wards {
      about = the.add_child(ward.name.name, guardian_ids: [the.dana_id])
      var pattern: Pattern = List.filled(14, none)
      for day in 1..=14 {
        if ward.days[day - 1] { pattern[fortnight.slot(march(day))] = the.dana_id }
      }

      about.set_pattern(pattern)
      _ = about.post(march(ward.note_day), "Pack boots")
    }

    tab = the.dana.open_tab("/")
    expect tab.count(css(".my-days ol")) == wards.size
    cells = tab.texts(css(".my-days li"))
    expect cells.size == 14 * wards.size
    hers = cells.filter(cell => cell.contains("with you"))
    expect tab.texts(css(".morning")) == hers.filter(cell => not cell.contains("after school"))
    expect tab.texts(css(".afternoon")) == hers.filter(cell => not cell.contains("before school"))
    for i, ward in wards {
      for day in 1..=14 {
        is_hers = ward.days[day - 1]
        whose = match (day > 1 and ward.days[day - 2], is_hers) {
          (true, true) => "with you"
          (true, false) => "with you before school"
          (false, true) => "with you after school"
          (false, false) => "not your day"
        }

        count = if is_hers and day == ward.note_day { " 1" } else { "" }
        expect cells[14 * i + day - 1].ends_with("Mar {day}: {whose}{count}")
      }
    }
  })
}
