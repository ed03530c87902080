import test_tabs
import server/scenarios
import ./cast { Cast }
import ./child { alternate_weeks }
import ./main { play }

with scenarios

test "the office fills in a 2-2-3 pattern, changes a day of it, and saves it" with test_tabs {
  play(() => {
    the = Cast()
    tab = the.office.open_tab("/children/{the.maya}")
    tab.click("2-2-3")
    tab.type("Sun 14", "Nobody")
    expect tab.is_visible("Not saved yet")
    tab.click("Save pattern")
    expect not tab.is_visible("Not saved yet")

    // The week of March 1 is the second half of the fortnight.
    (d, s) = (some(the.dana_id), some(the.sam_id))
    expect the.pattern() == [s, s, d, d, s, s, none, d, d, s, s, d, d, d]
  })
}

test "a pattern from an old screen doesn't undo a newer one" {
  play(() => {
    the = Cast()
    seen = the.pattern()
    the.set_pattern(alternate_weeks(the.sam_id, the.dana_id))
    late_edit = Server.schedule.set_pattern(the.maya, Edit.of(seen, List.filled(14, none)))
    expect the.office.send(late_edit) fails e and e.code == "changed_elsewhere"
  })
}

test "only the office sets a pattern, and only with the child's own guardians" {
  play(() => {
    the = Cast()
    expect the.set_pattern(alternate_weeks(the.dana_id, the.teacher_id)) fails e
      and e.message == "That adult isn't one of Maya's guardians."

    change = Edit.of(the.pattern(), alternate_weeks(the.dana_id, the.dana_id))
    for other in [the.teacher, the.dana] {
      expect other.send(Server.schedule.set_pattern(the.maya, change)) fails e
        and e.kind is :forbidden
    }
  })
}
