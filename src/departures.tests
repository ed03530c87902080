// What a guardian is told when a note leaves them.
import calls { Seen }
import tasks
import test_tabs { css }
import server/scenarios { TestClient, checkpoint, move_clock, set_peer, wait }
import ./cast { Cast, acknowledging }
import ./child { afternoon, march }
import ./daily
import ./guardians { Contact }
import ./mailbox { after_earlier_mail, subjects_to }
import ./main { play }
import ./people
import ./notes

with scenarios, test_tabs

const day_changed =
  "The school has moved a note about Maya to another time, so it no longer applies to this one."

const swapped = "A note about Maya is no longer yours, since they aren't with you then."
const gone = "A note that you had about Maya no longer applies to this part of the day."
const thursdays_change = "A change of plan for Maya on Thursday, March 4"
const fridays_change = "A change of plan for Maya on Friday, March 5"

// The days on a guardian's list, each followed by its notes and its departures.
fn listed(guardian: TestClient) -> List<Text> {
  tab = guardian.open_tab("/")
  texts = tab.texts(css("h2, .note-text, .departure"))
  tab.close()
  texts
}

test "a guardian whose note is put off is told about the day that they knew" {
  play(() => {
    the = Cast()
    id = the.post(march(4), "Pickup is at six")
    old_screen = acknowledging(the.dana)
    the.dana.send(old_screen)
    since = after_earlier_mail()
    the.change_day(id, march(8))
    expect listed(the.dana) == ["Thursday, Mar 4", day_changed]
    expect subjects_to("Dana", since) == [thursdays_change]
    expect the.dana.send(old_screen) fails e and e.kind is :forbidden

    expect subjects_to("Sam", since) == ["A note about Maya for Monday, March 8"]
    expect listed(the.sam) == ["Monday, Mar 8", "Pickup is at six"]
    expect the.sam.open_tab("/").is_visible("1 note to acknowledge.")
  })
}

test "a departure stays until the old day has passed, though the new one passes first" {
  play(() => {
    the = Cast()
    id = the.post(march(8), "Pickup is at six")
    since = after_earlier_mail()
    the.change_day(id, march(2))
    expect subjects_to("Sam", since) == ["A change of plan for Maya on Monday, March 8"]
    expect listed(the.sam) == ["Monday, Mar 8", day_changed]
    move_clock(24h * 2)
    expect listed(the.sam) == ["Monday, Mar 8", day_changed]
    move_clock(24h * 5)
    expect listed(the.sam) == ["Today", day_changed]
    move_clock(24h)
    expect listed(the.sam).is_empty()
  })
}

test "a guardian is told when the new day is nobody's" {
  play(() => {
    the = Cast()
    the.swap(march(5), none)
    id = the.post(march(4), "Pickup is at six")
    since = after_earlier_mail()
    the.change_day(id, march(5))
    expect the.flagged().map(it => it.id) == [id]
    expect subjects_to("Dana", since) == [thursdays_change]
    expect listed(the.dana) == ["Thursday, Mar 4", day_changed]
  })
}

test "a departure goes when the note comes back, and the other guardian is told in turn" {
  play(() => {
    the = Cast()
    id = the.post(march(4), "Pickup is at six")
    old_screen = acknowledging(the.dana)
    the.dana.send(old_screen)
    the.change_day(id, march(8))
    since = after_earlier_mail()
    the.change_day(id, march(4))
    expect listed(the.dana) == ["Thursday, Mar 4", "Pickup is at six"]
    expect the.dana.send(old_screen) fails e and e.message.contains("Please read it again")
    expect the.dana.open_tab("/").is_visible("1 note to acknowledge.")
    expect subjects_to("Sam", since) == ["A change of plan for Maya on Monday, March 8"]
    expect listed(the.sam) == ["Monday, Mar 8", day_changed]
  })
}

test "a guardian is told about each day that a note leaves, even if they keep it" {
  play(() => {
    the = Cast()
    id = the.post(march(4), "Pickup is at six")
    the.dana.send(acknowledging(the.dana))
    since = after_earlier_mail()
    the.change_day(id, march(5))
    expect listed(the.dana) == ["Thursday, Mar 4", day_changed, "Friday, Mar 5", "Pickup is at six"]
    tab = the.dana.open_tab("/")
    expect tab.is_visible("Updated") and tab.is_visible("1 note to acknowledge.")
    expect subjects_to("Dana", since).sorted()
      == [thursdays_change, "A note about Maya for Friday, March 5"]

    since_friday = checkpoint()
    the.change_day(id, march(8))
    expect subjects_to("Dana", since_friday) == [fridays_change]
    expect listed(the.dana) == ["Thursday, Mar 4", day_changed, "Friday, Mar 5", day_changed]
  })
}

test "a departure only goes when the note is back with them on that same day" {
  play(() => {
    (the, since) = (Cast(), checkpoint())
    id = the.post(march(4), "Pickup is at six")
    the.dana.send(acknowledging(the.dana))
    for day in [5, 8] { the.change_day(id, march(day)) }
    the.swap(march(8), the.dana_id)
    expect listed(the.dana) == [
      "Thursday, Mar 4",
      day_changed,
      "Friday, Mar 5",
      day_changed,
      "Monday, Mar 8",
      "Pickup is at six",
    ]

    the.change_day(id, march(4))
    expect listed(the.dana) == [
      "Thursday, Mar 4",
      "Pickup is at six",
      "Friday, Mar 5",
      day_changed,
      "Monday, Mar 8",
      day_changed,
    ]
    expect the.dana.open_tab("/").is_visible("1 note to acknowledge.")
    expect listed(the.sam) == ["Monday, Mar 8", swapped]
    expect not subjects_to("Sam", since).any(it => it.starts_with("A change of plan"))
  })
}

test "a swap's departure stays under its day, while that day isn't theirs" {
  play(() => {
    the = Cast()
    id = the.post(march(4), "Pickup is at six")
    since = after_earlier_mail()
    the.swap(march(4), the.sam_id)
    the.change_day(id, march(9))
    expect subjects_to("Dana", since).is_empty()
    expect listed(the.dana) == ["Thursday, Mar 4", swapped]

    the.undo_swap(march(4))
    expect listed(the.dana) == ["Thursday, Mar 4", gone]
  })
}

test "each kind of departure shows once for each child and day" {
  play(() => {
    the = Cast()
    ben = the.add_child("Ben", guardian_ids: [the.dana_id])
    ben.swap(march(4), the.dana_id)
    for (from, to) in [(4, 8), (5, 8), (4, 9)] {
      the.change_day(the.post(march(from), "Pack boots"), march(to))
    }

    the.change_day(ben.post(march(4), "Pack boots"), march(8))
    for text in ["Hat", "Gloves"] { _ = the.post(march(4), text) }
    the.swap(march(4), the.sam_id)
    expect listed(the.dana) == [
      "Thursday, Mar 4",
      day_changed,
      swapped,
      day_changed.replace("Maya", "Ben"),
      "Friday, Mar 5",
      day_changed,
    ]
  })
}

test "if a change of day races a swap, the email and the list agree on which took the note" {
  play(() => {
    the = Cast()
    id = the.post(march(4), "Pickup is at six")
    since = after_earlier_mail()
    racing = [
      the.dana.new_call(acknowledging(the.dana)),
      the.office.new_call(the.swapping(march(4), the.sam_id)),
      the.teacher.new_call(the.changing_day(id, march(8))),
    ]
    simulate(only: [], () => {
      _ = tasks.map_index(3, i => racing[i].send())
      shown = the.dana.send(Server.daily.list(false)).departures
      expect shown.map(it => it.when) == [afternoon(4)] and the.board()[0].status is :waiting
      expected: List<Text> = if shown[0].wording is :day_changed { [thursdays_change] } else { [] }
      expect subjects_to("Dana", since) == expected
    })
  })
}

// ## A day that returns

test "a guardian is told when their day returns without the note that left with it" {
  play(() => {
    the = Cast()
    id = the.post(march(4), "Pickup is at six")
    the.dana.send(acknowledging(the.dana))
    since = after_earlier_mail()
    the.swap(march(4), the.sam_id)
    if each(true, false) { the.withdraw(id) } else { the.change_day(id, march(9)) }
    expect subjects_to("Dana", since).is_empty()
    expect listed(the.dana) == ["Thursday, Mar 4", swapped]

    the.undo_swap(march(4))
    expect listed(the.dana) == ["Thursday, Mar 4", gone]
    expect subjects_to("Dana", since) == [thursdays_change]
  })
}

test "there's no departure and no change of plan if the note returns with its day" {
  play(() => {
    (the, since) = (Cast(), checkpoint())
    _ = the.post(march(4), "Pickup is at six")
    the.dana.send(acknowledging(the.dana))
    the.swap(march(4), the.sam_id)
    the.undo_swap(march(4))
    expect listed(the.dana) == ["Thursday, Mar 4", "Pickup is at six"]
    expect the.dana.open_tab("/").is_visible("1 note to acknowledge.")
    for name in ["Dana", "Sam"] {
      expect not subjects_to(name, since).any(it => it.starts_with("A change of plan"))
    }
  })
}

test "each return of the day has an email for each note, and one departure while the day is theirs" {
  play(() => {
    the = Cast()
    ids = ["Hat", "Gloves"].map(text => the.post(march(4), text))
    the.swap(march(4), the.sam_id)
    for id in ids { the.withdraw(id) }
    for _ in 0..2 {
      since = after_earlier_mail()
      the.undo_swap(march(4))
      the.swap(march(5), none)
      expect listed(the.dana) == ["Thursday, Mar 4", gone]
      the.swap(march(4), the.sam_id)
      expect listed(the.dana) == ["Thursday, Mar 4", swapped]
      expect subjects_to("Dana", since) == [thursdays_change, thursdays_change]
    }
  })
}

test "if the day's return races a withdrawal, there's one change of plan either way" {
  play(() => {
    the = Cast()
    id = the.post(march(4), "Pickup is at six")
    the.swap(march(4), the.sam_id)
    since = after_earlier_mail()
    racing = [
      the.office.new_call(the.swapping(march(4), the.dana_id)),
      the.teacher.new_call(Server.notes.withdraw(id, Seen.of(the.content_of(id)))),
    ]
    simulate(only: [], () => {
      _ = tasks.map_index(2, i => racing[i].send())
      expect subjects_to("Dana", since).count(it => it == thursdays_change) == 1
      shown = the.dana.send(Server.daily.list(false))
      expect shown.notes.count(it => it.is_withdrawn)
          + shown.departures.count(it => it.wording is :no_longer_applies)
        == 1
    })
  })
}

// ## Mail that's held up

// Puts off Dana's note for March 4 while the relay is down, and returns what she's sent in the end.
fn held_mail(the: Cast, meanwhile: fn(Str)) -> List<Text> {
  id = the.post(march(4), "Pickup is at six")
  wait(20s)
  set_peer("smtp", :down)
  the.change_day(id, march(8))
  wait(5s)
  meanwhile(id)
  since = checkpoint()
  set_peer("smtp", :ok)
  wait(15m)
  subjects_to("Dana", since)
}

test "a held-up change of plan is sent once, about the old day, whatever befalls the note" {
  play(() => {
    the = Cast()
    sent = held_mail(the, id => {
      days: List<Int> = each([], [9], [4, 8])
      for day in days { the.change_day(id, march(day)) }
      if each(false, true) { the.withdraw(id) }
    })

    expect sent == [thursdays_change] and listed(the.dana) == ["Thursday, Mar 4", day_changed]
  })
}

test "a held-up change of plan isn't sent once the note has come back" {
  play(() => {
    the = Cast()
    expect held_mail(the, id => the.change_day(id, march(4)))
      == ["A note about Maya for Thursday, March 4"]
  })
}

test "a held-up change of plan is still sent if the note is back with them on another day" {
  play(() => {
    the = Cast()
    expect held_mail(the, id => the.change_day(id, march(5))).sorted()
      == [thursdays_change, "A note about Maya for Friday, March 5"]
  })
}

test "a held-up change of plan is still sent if the note came back on another day, only to go again" {
  play(() => {
    the = Cast()
    is_withdrawn = each(false, true)
    sent = held_mail(the, id => {
      the.change_day(id, march(5))
      if is_withdrawn { the.withdraw(id) } else { the.swap(march(5), the.sam_id) }
    })

    withdrawals: List<Text> = if is_withdrawn { [fridays_change] } else { [] }
    expect sent.sorted() == withdrawals + [thursdays_change]
  })
}

test "just one held-up change of plan is sent if the note came back to its day, only to be withdrawn" {
  play(() => {
    the = Cast()
    sent = held_mail(the, id => {
      the.change_day(id, march(4))
      the.withdraw(id)
    })

    expect sent == [thursdays_change]
  })
}

test "a held-up change of plan isn't sent to someone who can't sign in" {
  play(() => {
    the = Cast()
    disabling = Server.people.set_disabled(the.dana_id, true)
    expect held_mail(the, _ => the.office.send(disabling)).is_empty()
  })
}

test "someone who is taken off the child gets neither the mail nor the departure" {
  play(() => {
    the = Cast()
    removing = Server.guardians.remove(the.maya, the.dana_id)
    expect held_mail(the, _ => the.office.send(removing)).is_empty()
    expect the.dana.send(Server.daily.list(true)).departures.is_empty()
  })
}

test "held-up mail about a returned day is sent, unless the note is back or its guardian removed" {
  play(() => {
    the = Cast()
    id = the.post(march(4), "Pickup is at six")
    the.swap(march(4), the.sam_id)
    the.change_day(id, march(9))
    wait(20s)
    set_peer("smtp", :down)
    the.undo_swap(march(4))
    (is_back, is_taken_off) = each((false, false), (true, false), (false, true))
    if is_back { the.change_day(id, march(4)) }
    if is_taken_off {
      the.office.send(Server.guardians.remove(the.maya, the.dana_id))
    }

    since = checkpoint()
    set_peer("smtp", :ok)
    wait(15m)
    expect subjects_to("Dana", since).count(it => it == thursdays_change)
      == if is_back or is_taken_off { 0 } else { 1 }
  })
}
