import calls { Edit, Seen }
import test_tabs { css, role }
import server/scenarios { move_clock, wait }
import ./board
import ./cast { Cast, acknowledging, notes_of }
import ./child { march, morning }
import ./mailbox { after_earlier_mail, subjects_to }
import ./main { play }
import ./people { invited }

with scenarios

test "a teacher writes to a whole group, and sees whom each note goes to" with test_tabs {
  play(() => {
    the = Cast()
    _ = the.add_child("Leo", group: "Owls")
    _ = the.add_child("Ivy", group: "Foxes")
    tab = the.teacher.open_tab("/notes")
    expect tab.is_visible("There are no notes for these days.")
    tab.click("Write a note")
    tab.click("All of Owls")
    expect tab.texts(css("aside li small")) == ["with nobody", "with Dana"]
    tab.type("The day that it matters", "2027-03-11")
    expect tab.texts(css("aside li small")) == ["with nobody", "with Sam"]
    expect tab.count(css("aside .badge")) == 1

    tab.click("Pickup")
    tab.type("Note", "We close at five")
    tab.click("Post")
    expect tab.texts(css("tbody td")).join(" | ")
      == "Leo | Thursday, Mar 11, after school | We close at five |  |  | Nobody to go to | Tess | "
        + "Maya | Thursday, Mar 11, after school | We close at five |  | Sam | Not acknowledged | Tess"
    expect the.board().all(it => it.kind is :pickup)
  })
}

test "a note's part follows its kind until the writer chooses, and says who will get it"
    with test_tabs {
  play(() => {
    the = Cast()
    tab = the.teacher.open_tab("/new-note")
    tab.click("All of Owls")
    tab.type("The day that it matters", "2027-03-08")
    shown = css("aside hgroup p, aside li small")
    before: List<Text> = ["Monday, Mar 8, before school", "with Dana"]
    after: List<Text> = ["Monday, Mar 8, after school", "with Sam"]
    for kind in ["Pickup", "Health", "Reminder", "Good news"] {
      tab.click(kind)
      expect tab.is_checked("After school") and tab.texts(shown) == after
      tab.click("Please bring")
      expect tab.is_checked("Before school") and tab.texts(shown) == before
    }

    (choice, expected, name) =
      each(("Before school", before, "Dana"), ("After school", after, "Sam"))
    tab.click(choice)
    for kind in ["Pickup", "Please bring", "Health"] {
      tab.click(kind)
      expect tab.is_checked(choice) and tab.texts(shown) == expected
    }

    tab.type("Note", "Inhaler")
    tab.click("Post")
    expect the.board().map(it => "{it.part.title} {it.kind.name} {it.recipient}")
      == ["{choice} health {name}"]
  })
}

test "an unsent note keeps its kind and its part through a reload" with test_tabs {
  play(() => {
    the = Cast()
    tab = the.teacher.open_tab("/new-note")
    tab.click("Health")
    tab.click("Before school")
    tab.type("Note", "Inhaler")
    wait(5s)
    tab.reload()
    expect tab.value("Note") == "Inhaler"
    tab.click("All of Owls")
    tab.click("Post")
    expect the.board().map(it => (it.kind, it.part)) == [(:health, :before_school)]
  })
}

test "a note is posted once, whatever the network does" with test_tabs {
  play(() => {
    the = Cast()
    tab = the.teacher.open_tab("/new-note")
    tab.click("All of Owls")
    tab.type("Note", "Pack boots")
    tab.set_network(each(:lost_request(1), :lost_reply(1), :repeat(5s)))
    tab.click("Post")
    wait(45s)
    expect the.board().size == 1
  })
}

test "each mistake in a note is explained, and what was typed stays" with test_tabs {
  play(() => {
    tab = Cast().teacher.open_tab("/new-note")
    tab.type("Note", "Pack boots")
    tab.click("Post")
    expect tab.is_visible("Choose at least one child.")
    tab.click("All of Owls")
    tab.type("The day that it matters", "2027-02-28")
    tab.click("Post")
    expect tab.is_visible("That day has already passed.")
    tab.type("The day that it matters", "2072-03-04")
    tab.click("Post")
    expect tab.is_visible("Choose a day within the next year.")
      and tab.value("Note") == "Pack boots"
  })
}

test "a note can be for up to 366 days ahead" with test_tabs {
  play(() => {
    the = Cast()
    tab = the.teacher.open_tab("/new-note")
    tab.click("All of Owls")
    tab.click("Before school")
    tab.type("Note", "Pack boots")
    tab.type("The day that it matters", "2028-03-02")
    tab.click("Post")
    expect tab.is_visible("Choose a day within the next year.") and the.board().is_empty()

    tab.type("The day that it matters", "2028-03-01")
    tab.click("Post")
    expect tab.is_visible("Posted 1 note.")
    expect notes_of(the.dana).map(it => "{it.when.date} {it.when.part.phrase}")
      == ["2028-03-01 before school"]
  })
}

test "a note has to say something, in up to 1,000 characters" with test_tabs {
  play(() => {
    the = Cast()
    (tab, longest) = (the.teacher.open_tab("/new-note"), "é".repeat(1_000))
    tab.click("All of Owls")
    tab.type("The day that it matters", "2027-03-02")
    for text in ["   ", "{longest}é"] {
      tab.type("Note", text)
      tab.click("Post")
      expect tab.is_visible("Write something, in up to 1,000 characters.")
      expect the.board().is_empty()
    }

    tab.type("Note", longest)
    tab.click("Post")
    expect the.dana.open_tab("/").texts(css(".note-text")) == [longest]
  })
}

test "if a chosen child leaves before a note is posted, no child gets it" with test_tabs {
  play(() => {
    the = Cast()
    zoe = the.add_child("Zoe", group: "Owls")
    (tab, since) = (the.teacher.open_tab("/new-note"), after_earlier_mail())
    tab.click("All of Owls")
    tab.type("Note", "Boots")
    zoe.mark_as_left()
    tab.click("Post")
    expect tab.is_visible("Zoe has left the school.")
    expect the.board().is_empty() and subjects_to("Dana", since).is_empty()

    fresh = the.teacher.open_tab("/new-note")
    fresh.click("All of Owls")
    expect fresh.is_visible("Remove: Maya (Owls)") and not fresh.is_visible("Remove: Zoe (Owls)")
    expect the.teacher.open_tab("/children").has_text(css("tbody tr", showing: "Zoe"), "Has left")
  })
}

test "a guardian can't post, and nobody can about a child who has left" {
  play(() => {
    the = Cast()
    posting = Server.notes.post([the.maya], Content {
      date: march(4),
      part: :after_school,
      kind: :bring,
      text: "Boots",
    })

    expect the.dana.send(posting) fails e and e.kind is :forbidden

    the.mark_as_left()
    expect the.teacher.send(posting) fails e and e.message == "Maya has left the school."
  })
}

test "the table of notes starts at today, and can go back" with test_tabs {
  play(() => {
    the = Cast()
    for day in [3, 1, 2] { _ = the.post(march(day), "Pack boots") }
    move_clock(24h)
    (tab, days) = (the.teacher.open_tab("/notes"), css("tbody td:nth-child(2)"))
    expect tab.texts(days) == ["Today, after school", "Tomorrow, after school"]
    tab.type("Starting", "2027-03-01")
    expect tab.texts(days) == ["Yesterday", "Today", "Tomorrow"].map(day => "{day}, after school")
  })
}

test "the Notes table has each day's mornings first" with test_tabs {
  play(() => {
    the = Cast()
    _ = the.post(march(2), "Second")
    _ = (the.post_for(morning(3), "Third"), the.post_for(morning(2), "First"))
    tab = the.teacher.open_tab("/notes")
    expect tab.texts(css(".excerpt")) == ["First", "Second", "Third"]
    expect tab.texts(css("tbody td:nth-child(2)"))
      == ["Tomorrow, before school", "Tomorrow, after school", "Wednesday, Mar 3, before school"]
    tab.click(css("th button", text: "Day"))
    expect tab.texts(css(".excerpt")) == ["Third", "First", "Second"]
  })
}

// ## Changing a note

test "an edit can change a note's part, and a new kind leaves that alone" with test_tabs {
  play(() => {
    the = Cast()
    tab = the.teacher.open_tab("/notes/{the.post_for(morning(8), "Pack boots")}")
    tab.click("Edit")
    tab.type("What it's about", "Reminder")
    tab.click("Save")
    expect tab.is_visible("For Monday, Mar 8, before school") and tab.is_visible("To Dana")
    tab.click("Edit")
    tab.type("Part of the day", "After school")
    tab.click("Save")
    expect tab.is_visible("For Monday, Mar 8, after school") and tab.is_visible("To Sam")
  })
}

test "a reworded note has to be acknowledged again, and its history says so" with test_tabs {
  play(() => {
    the = Cast()
    id = the.post(march(4), "Pack boots")
    old_screen = acknowledging(the.dana)
    the.dana.send(old_screen)
    tab = the.teacher.open_tab("/notes/{id}")
    for text in ["Pack boots", "Pack skates"] {
      expect tab.is_visible("Acknowledged")
      tab.click("Edit")
      tab.type("Note", text)
      tab.click("Save")
    }

    expect the.dana.send(old_screen) fails e and e.message.contains("Please read it again")
    expect the.dana.open_tab("/").is_visible("Updated") and tab.is_visible("Not acknowledged")
    expect tab.texts(css(".history span"))
      == ["Sent to Dana", "Acknowledged by Dana", "Edited by Tess", "Sent to Dana"]
  })
}

test "a note's history tells all that has happened to it, in order" with test_tabs {
  play(() => {
    the = Cast()
    id = the.post(march(4), "Pack boots")
    the.dana.send(acknowledging(the.dana))
    the.swap(march(4), none)
    the.pass_on(id, "Phoned Grandpa")
    the.undo_swap(march(4))
    the.withdraw(id)
    expect the.teacher.open_tab("/notes/{id}").texts(css(".history span")) == [
      "Sent to Dana",
      "Acknowledged by Dana",
      "Flagged, with nobody to go to",
      "Passed on by Olive: Phoned Grandpa",
      "Sent to Dana",
      "Withdrawn by Tess",
    ]
  })
}

test "a note that's given a new day goes to that day's adult" {
  play(() => {
    the = Cast()
    id = the.post(march(4), "Pack boots")
    _ = the.office.send(the.changing_day(id, march(8)))
    expect notes_of(the.dana).is_empty() and notes_of(the.sam).size == 1
  })
}

test "a withdrawn note can't be read, acknowledged or edited, and doesn't move" with test_tabs {
  play(() => {
    the = Cast()
    id = the.post(march(4), "Meant for another child")
    (old_screen, was) = (acknowledging(the.dana), the.content_of(id))
    tab = the.teacher.open_tab("/notes/{id}")
    tab.click("Withdraw")
    tab.click("Withdraw it")
    expect tab.is_visible("Withdrawn") and tab.count(role(:button, "Edit")) == 0
    expect the.teacher.send(Server.notes.update(id, Edit.of(was, was))) fails e
      and e.kind is :invalid

    expect the.dana.send(old_screen) fails e and e.message == "The school has withdrawn this note."
    expect notes_of(the.dana)[0].text == ""
    expect the.dana.open_tab("/").is_visible("You're all caught up.")
    the.swap(march(4), the.sam_id)
    expect notes_of(the.sam).is_empty()
  })
}

test "only its author or the office changes a note, and not once its day has passed" {
  play(() => {
    the = Cast()
    id = the.post(march(1), "Pack boots")
    (was, editing) = (the.content_of(id), the.changing_day(id, march(8)))
    (colleague, _) = invited("Theo", :teacher)
    expect not colleague.send(Server.board.details(id)).may_withdraw
    for other in [colleague, copy the.dana] {
      expect other.send(editing) fails e and e.kind is :forbidden
      expect other.send(Server.notes.withdraw(id, Seen.of(was))) fails e and e.kind is :forbidden
    }

    move_clock(24h)
    expect not the.teacher.send(Server.board.details(id)).may_edit
    expect the.teacher.send(editing) fails e and e.message.contains("day has passed")
  })
}
