// Who gets a note for before school, and what each adult is told when it moves.
import calls { ExportCall, Seen }
import server/scenarios { TestClient, checkpoint, kill, move_clock, start }
import ../share/day_part { DayPart }
import ./cast { Cast, notes_of }
import ./child { afternoon, march, morning }
import ./daily
import ./departures { Wording }
import ./guardians { Contact }
import ./mailbox { after_earlier_mail, subjects_to }
import ./main { play }
import ./replies
import ./school { set_zone }

with scenarios

// The words of each note that a guardian has, in order, with a tick if they've acknowledged it.
fn held(guardian: TestClient) -> List<Text> {
  notes_of(guardian).map(it => if it.is_acknowledged { "{it.text} ✓" } else { it.text })
}

fn departures_of(guardian: TestClient) -> List<(DayPart, Wording)> {
  guardian.send(Server.daily.list(false)).departures.map(it => (it.when, it.wording))
}

// The calls that each note's button would make, on the guardian's screen as it is now.
fn buttons(guardian: TestClient) -> List<ExportCall<()>> {
  notes_of(guardian).map(it => Server.daily.acknowledge(Seen.of(it.delivery)))
}

fn acknowledge_all(guardian: TestClient) {
  for button in buttons(guardian) { guardian.send(button) }
}

test "on a handover day, each adult gets their own part's note and can't reach the other's" {
  play(() => {
    (the, since) = (Cast(), checkpoint())
    (boots, pickup) = (the.post_for(morning(8), "Boots"), the.post_for(afternoon(8), "Pickup"))
    expect held(the.dana) == ["Boots"] and held(the.sam) == ["Pickup"]
    expect subjects_to("Dana", since) == ["A note about Maya for Monday, March 8, before school"]
    expect subjects_to("Sam", since) == ["A note about Maya for Monday, March 8"]
    for (owner, other, id) in [(the.dana, the.sam, boots), (the.sam, the.dana, pickup)] {
      expect other.send(buttons(owner)[0]) fails e and e.kind is :not_found
      expect other.send(Server.replies.send(id, "Will do")) fails e and e.kind is :not_found
    }

    for day in [9, 15] { _ = the.post_for(morning(day), "For March {day}") }
    expect held(the.dana) == ["Boots"]
    expect held(the.sam) == ["Pickup", "For March 9", "For March 15"]
  })
}

test "swapping a day moves its afternoon's notes and the next morning's together" {
  play(() => {
    the = Cast()
    _ = the.post_for(morning(5), "Third")
    _ = the.post_for(afternoon(4), "Second")
    _ = the.post_for(morning(4), "First")
    old_screen = buttons(the.dana)
    acknowledge_all(the.dana)
    since = after_earlier_mail()
    is_to_sam = each(true, false)
    the.swap(march(4), if is_to_sam { the.sam_id } else { none })

    expect held(the.dana) == ["First ✓"] and subjects_to("Dana", since).is_empty()
    expect departures_of(the.dana)
      == [(afternoon(4), :no_longer_yours), (morning(5), :no_longer_yours)]
    for button in old_screen[1..] {
      expect the.dana.send(button) fails e and e.kind is :forbidden
    }

    expect (if is_to_sam { held(the.sam) } else { the.flagged().map(it => it.text) })
      == ["Second", "Third"]
  })
}

test "a new child's first morning is nobody's" {
  play(() => {
    the = Cast()
    _ = the.post_for(morning(1), "Boots")
    expect the.flagged().map(it => it.text) == ["Boots"]
      and held(the.dana).is_empty()
      and held(the.sam).is_empty()
  })
}

test "today's morning stays with last night's adult, through new patterns and a restart" {
  play(() => {
    the = Cast()
    (grandma, grandma_id) = the.add_grandma()
    move_clock(24h * 7)
    _ = (the.post_for(morning(8), "Boots"), the.post_for(morning(9), "Hat"))
    for guardian in [the.dana, the.sam] { acknowledge_all(guardian) }
    the.give_every_day_to(grandma_id)
    expect held(the.dana) == ["Boots ✓"] and held(grandma) == ["Hat"] and held(the.sam).is_empty()

    the.give_every_day_to(the.sam_id)
    kill()
    start([])
    _ = the.post_for(morning(8), "Gloves")
    expect held(the.dana) == ["Boots ✓", "Gloves"] and held(the.sam) == ["Hat"]
  })
}

test "days that a time zone reopens follow the new pattern, from the first one's afternoon on" {
  play(() => {
    the = Cast()
    for day in [5, 6, 7] { _ = the.post_for(morning(day), "For March {day}") }

    // At 10:30 UTC on March 6, it's March 7 in Kiritimati, and still March 5 in Pago Pago.
    move_clock(24h * 5 + 90m)
    set_zone(the.office, "Pacific/Kiritimati")
    the.give_every_day_to(the.sam_id)
    expect held(the.sam).is_empty()
    set_zone(the.office, "Pacific/Pago_Pago")
    expect held(the.dana) == ["For March 5"] and held(the.sam) == ["For March 6", "For March 7"]
  })
}

test "changing only a note's part is a change of day" {
  play(() => {
    the = Cast()
    id = the.post_for(morning(8), "Boots")
    acknowledge_all(the.dana)
    since = after_earlier_mail()
    the.move_to(id, afternoon(8))
    expect held(the.sam) == ["Boots"] and held(the.dana).is_empty()
    expect departures_of(the.dana) == [(morning(8), :day_changed)]
    expect subjects_to("Dana", since)
      == ["A change of plan for Maya on Monday, March 8, before school"]

    since_moved = checkpoint()
    the.move_to(id, morning(8))
    expect held(the.dana) == ["Boots"] and departures_of(the.dana).is_empty()
    expect departures_of(the.sam) == [(afternoon(8), :day_changed)]
    expect subjects_to("Sam", since_moved) == ["A change of plan for Maya on Monday, March 8"]
  })
}

test "changing only a note's part is a change of day, even if its adult keeps it" {
  play(() => {
    the = Cast()
    id = the.post_for(morning(4), "Boots")
    acknowledge_all(the.dana)
    since = after_earlier_mail()
    the.move_to(id, afternoon(4))
    expect held(the.dana) == ["Boots"] and notes_of(the.dana)[0].arrival is :updated
    expect departures_of(the.dana) == [(morning(4), :day_changed)]
    expect subjects_to("Dana", since).sorted() == [
      "A change of plan for Maya on Thursday, March 4, before school",
      "A note about Maya for Thursday, March 4",
    ]
  })
}

test "a guardian is told when their morning returns without its note" {
  play(() => {
    the = Cast()
    id = the.post_for(morning(5), "Boots")
    acknowledge_all(the.dana)
    the.swap(march(4), the.sam_id)
    since = after_earlier_mail()
    the.withdraw(id)
    subject = "A change of plan for Maya on Friday, March 5, before school"
    expect subjects_to("Sam", since) == [subject] and subjects_to("Dana", since).is_empty()
    expect departures_of(the.dana) == [(morning(5), :no_longer_yours)]

    the.undo_swap(march(4))
    expect subjects_to("Dana", since) == [subject]
    expect departures_of(the.dana) == [(morning(5), :no_longer_applies)]
  })
}

// ## Swapped mornings

test "a morning's swap comes before the night's adult, and outlasts swaps of days and patterns" {
  play(() => {
    the = Cast()
    the.swap(march(4), the.add_grandma().1)
    the.swap_morning(march(5), the.dana_id)
    _ = the.post_for(morning(5), "Boots")
    acknowledge_all(the.dana)
    the.swap(march(4), the.sam_id)
    the.give_every_day_to(the.sam_id)
    expect held(the.dana) == ["Boots ✓"] and held(the.sam).is_empty()

    the.office.send(the.undoing_morning_swap(march(5)))
    expect held(the.dana).is_empty() and held(the.sam) == ["Boots"]
  })
}

test "swapping a morning moves its notes, and no others" {
  play(() => {
    the = Cast()
    for when in [afternoon(4), morning(5), afternoon(5), morning(6)] {
      _ = the.post_for(when, "{when.date.day} {when.part.phrase}")
    }

    the.swap_morning(march(5), none)
    expect the.flagged().map(it => it.text) == ["5 before school"]
    expect held(the.dana) == ["4 after school", "5 after school", "6 before school"]
  })
}

test "a removed guardian's mornings go to nobody, even once they're added again" {
  play(() => {
    the = Cast()
    the.swap_morning(march(10), the.dana_id)
    _ = (the.post_for(morning(8), "Boots"), the.post_for(morning(10), "Hat"))
    expect held(the.dana) == ["Boots", "Hat"]
    the.office.send(Server.guardians.remove(the.maya, the.dana_id))
    expect the.flagged().map(it => it.text) == ["Boots", "Hat"]
    the.office.send(Server.guardians.add(the.maya, the.dana_id, Contact {}))
    expect the.flagged().map(it => it.text) == ["Boots", "Hat"] and held(the.dana).is_empty()
  })
}
