// What the office is asked to do when a note that it passed on is off.
import calls { Edit, ExportCall, Seen }
import tasks
import test_tabs { css }
import server/scenarios { TestClient, move_clock, wait }
import ./attention
import ./cast { Cast, acknowledging }
import ./child { afternoon, march, morning }
import ./main { play }
import ./people { invited }
import ./board

with scenarios, test_tabs

// Each row under "Tell them it's off" has its child and day, and then whom the office told.
fn rows(staff: TestClient) -> List<Text> {
  tab = staff.open_tab("/follow-up")
  texts = tab.texts(css(`section[aria-label="Tell them it's off"] :is(a, .who small)`))
  tab.close()
  texts
}

// Nobody has Maya on March 5, so the office phones her note through. It's then reworded.
fn phoned_note(the: Cast) -> Text {
  the.swap(march(5), none)
  id = the.post(march(5), "Pickup is at six")
  the.pass_on(id, "Phoned Grandma")
  the.reword(id, "Pickup is at six!")
  expect the.flagged().map(it => it.id) == [id] and rows(the.office).is_empty()
  id
}

// The call that the button for March 5 would make, on the office's screen as it is now.
fn marking(the: Cast, id: Str) -> ExportCall<()> {
  Server.attention.mark_told(id, Seen.of(the.round_of(id)), afternoon(5))
}

const grandmas_row: List<Text> = ["Maya · Friday, Mar 5, after school", "Phoned Grandma"]

test "the office and the author are asked to phone back about a withdrawn note, until it's done" {
  play(() => {
    the = Cast()
    id = phoned_note(the)
    the.withdraw(id)
    expect rows(the.office) == grandmas_row and rows(the.teacher) == grandmas_row
    expect rows(invited("Theo", :teacher).0).is_empty()

    expect the.teacher.send(marking(the, id)) fails e and e.kind is :forbidden

    button = "Mark as told: Maya, Friday, Mar 5, after school"
    (office, teacher) = (the.office.open_tab("/"), the.teacher.open_tab("/"))
    expect teacher.texts(css("h2")) == ["Tell them it's off"] and not teacher.is_visible(button)
    office.click(button)
    wait(5s)
    for tab in [office, teacher] { expect tab.is_visible("There's nothing to follow up.") }
    expect the.teacher.open_tab("/notes/{id}")
      .is_visible("Marked as told by Olive: it's off for Friday, March 5, after school")
  })
}

test "a note that leaves the day has a call back until that day has passed" {
  play(() => {
    the = Cast()
    the.change_day(phoned_note(the), march(4))
    the.dana.send(acknowledging(the.dana))
    expect rows(the.office) == grandmas_row
    move_clock(24h * 4)
    expect rows(the.office) == ["Maya · Today, after school", "Phoned Grandma"]
    move_clock(24h)
    expect rows(the.office).is_empty()
  })
}

test "a call back has the note's words, and what it's now for or that it was withdrawn" {
  play(() => {
    the = Cast()
    id = the.post_for(morning(8), "Pack boots")
    move_clock(24h * 4)
    the.pass_on(id, "Phoned Dana")
    the.move_to(id, afternoon(8))
    row = css(`section[aria-label="Tell them it's off"] li > div > :not(button)`)
    heading = "Maya · Monday, Mar 8, before school"
    expect the.office.open_tab("/").texts(row)
      == [heading, "Pack boots", "Now for: Monday, Mar 8, after school", "Phoned Dana"]

    the.reword(id, "Pack boots!")
    the.withdraw(id)
    expect the.office.open_tab("/").texts(row)
      == [heading, "Pack boots!", "Withdrawn", "Phoned Dana"]
  })
}

test "each part of a day has a call back of its own, with the morning's first" {
  play(() => {
    the = Cast()
    id = the.post_for(afternoon(8), "Pack boots")
    the.pass_on(id, "Phoned Sam")
    the.move_to(id, morning(8))
    the.pass_on(id, "Phoned Dana")
    the.withdraw(id)
    sams_row: List<Text> = ["Maya · Monday, Mar 8, after school", "Phoned Sam"]
    expect rows(the.office) == ["Maya · Monday, Mar 8, before school", "Phoned Dana"] + sams_row
    the.office.open_tab("/").click("Mark as told: Maya, Monday, Mar 8, before school")
    expect rows(the.office) == sams_row
  })
}

test "a call back goes if the note returns to that day, and the note is flagged" {
  play(() => {
    the = Cast()
    id = phoned_note(the)
    the.change_day(id, march(4))
    expect rows(the.office) == grandmas_row
    the.change_day(id, march(5))
    expect rows(the.office).is_empty() and the.flagged().map(it => it.id) == [id]
  })
}

test "a note has one call back for each day, earliest first, with everyone who was told" {
  play(() => {
    the = Cast()
    id = phoned_note(the)
    the.pass_on(id, "Texted Aunt Jo")
    the.change_day(id, march(4))
    the.pass_on(id, "Phoned Dana")
    the.swap(march(4), the.sam_id)
    the.withdraw(id)
    expect rows(the.office)
      == ["Maya · Thursday, Mar 4, after school", "Phoned Dana"] + grandmas_row + ["Texted Aunt Jo"]
    the.office.send(marking(the, id))
    expect rows(the.office) == ["Maya · Thursday, Mar 4, after school", "Phoned Dana"]
  })
}

test "an old screen can't mark someone as told who was only phoned since" {
  play(() => {
    the = Cast()
    id = phoned_note(the)
    the.change_day(id, march(4))
    old_screen = marking(the, id)
    the.office.send(old_screen)
    the.change_day(id, march(5))
    the.pass_on(id, "Texted Aunt Jo")
    the.withdraw(id)
    expect the.office.send(old_screen) fails e and e.code == "changed_elsewhere"
    expect rows(the.office) == ["Maya · Friday, Mar 5, after school", "Texted Aunt Jo"]
  })
}

test "if several of the office mark a call back at once, the note's history has one of them" {
  play(() => {
    the = Cast()
    id = phoned_note(the)
    the.withdraw(id)
    racing = [copy the.office, invited("Pat", :office).0].map(it => it.new_call(marking(the, id)))
    expect tasks.map_index(2, i => racing[i].send().status()).sorted() == [200, 400]
    history = the.office.send(Server.board.details(id)).history
    expect history.count(it => it.text.starts_with("Marked as told")) == 1
  })
}
