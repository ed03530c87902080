// What happens to notes when a schedule changes under them.
import tasks
import test_tabs { css }
import server/scenarios { move_clock, wait }
import ./board
import ./cast { Cast, acknowledging, notes_of }
import ./child { alternate_weeks, march }
import ./daily
import ./guardians
import ./main { play }
import ./schedule
import ./school { set_zone }

with scenarios

fn standings(the: Cast) -> List<Text> {
  listed = the.office.send(Server.board.list(march(1)))
  listed.map(it => "{it.recipient} {it.status.name}")
}

test "a swap moves an acknowledged note, which has to be acknowledged again" with test_tabs {
  play(() => {
    the = Cast()
    _ = the.post(march(4), "Pack boots")
    (dana, sam) = (the.dana.open_tab("/"), the.sam.open_tab("/"))
    dana.click("Got it: Pack boots")
    the.swap(march(4), the.sam_id)
    wait(5s)
    expect standings(the) == ["Sam waiting"]
    expect dana.count(css(".note-text")) == 0
    expect dana.is_visible("A note about Maya is no longer yours, since they aren't with you then.")

    expect sam.is_visible("Moved to you")
    sam.click("Got it: Pack boots")
    expect standings(the) == ["Sam acknowledged"]
  })
}

test "the previous guardian can't acknowledge from an old screen, and is told why" with test_tabs {
  play(() => {
    the = Cast()
    _ = the.post(march(4), "Pack boots")
    tab = the.dana.open_tab("/")
    tab.set_network(:late_request(2s))
    tab.click("Got it: Pack boots")
    the.swap(march(4), the.sam_id)
    wait(4s)
    expect tab.has_text(
      css("body"),
      "The plan for that day has changed, so this note is no longer yours.",
    )
    expect standings(the) == ["Sam waiting"]
  })
}

test "a note that moves away and back can't be acknowledged from before it left" {
  play(() => {
    the = Cast()
    _ = the.post(march(4), "Pack boots")
    old_screen = acknowledging(the.dana)
    if each(false, true) { the.dana.send(old_screen) }
    the.swap(march(4), the.sam_id)
    the.swap(march(4), the.dana_id)
    expect the.dana.send(old_screen) fails e and e.message.contains("Please read it again")
    expect standings(the) == ["Dana waiting"]
  })
}

test "if a swap races an acknowledgment, the new guardian is still asked" {
  play(() => {
    the = Cast()
    _ = the.post(march(4), "Pack boots")
    racing = [
      the.dana.new_call(acknowledging(the.dana)),
      the.office.new_call(the.swapping(march(4), the.sam_id)),
    ]
    simulate(only: [], () => {
      _ = tasks.map_index(2, i => racing[i].send())
      expect standings(the) == ["Sam waiting"]
    })
  })
}

test "a crash never leaves a swap saved and its note behind" {
  play(() => {
    the = Cast()
    _ = the.post(march(4), "Pack boots")
    the.dana.send(acknowledging(the.dana))
    swapping = the.swapping(march(4), the.sam_id)
    _ = simulate(() => the.office.post_call(swapping))
    is_swapped =
      the.office.send(Server.schedule.calendar(the.maya, none)).days[3].after_school.is_swapped
    expect standings(the)[0] == if is_swapped { "Sam waiting" } else { "Dana acknowledged" }
  })
}

test "a removed guardian loses every note, and each is flagged" {
  play(() => {
    the = Cast()
    for day in [1, 4] { _ = the.post(march(day), "Pack boots") }
    old_screen = acknowledging(the.dana)
    move_clock(24h)
    the.office.send(Server.guardians.remove(the.maya, the.dana_id))
    expect notes_of(the.dana).is_empty()
    expect the.dana.send(Server.daily.list(true)).departures.is_empty()
    expect the.dana.send(old_screen) fails e and e.message.contains("no longer yours")
    expect standings(the) == ["Dana unreachable", " nobody"]
  })
}

test "yesterday's note stays put, unless a new time zone makes it today's again" {
  play(() => {
    the = Cast()
    for day in [1, 2] { _ = the.post(march(day), "Pack boots") }
    move_clock(24h)
    the.set_pattern(alternate_weeks(the.sam_id, the.dana_id))
    expect standings(the) == ["Dana waiting", "Sam waiting"]
    set_zone(the.office, "Pacific/Honolulu")
    expect standings(the) == ["Sam waiting", "Sam waiting"]
  })
}
