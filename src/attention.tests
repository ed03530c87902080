import test_tabs { BrowserTab, css }
import server/scenarios { Checkpoint, anonymous, as_user, checkpoint, move_clock, wait }
import ./account { mailed_code }
import ./cast { Cast, acknowledging, notes_of }
import ./child { afternoon, march, morning }
import ./guardians { Contact }
import ./main { play }
import ./people { invited }
import ./replies
import ./reset

with scenarios

// In order, these count the calls back, and the notes that are flagged, due, replied to and coming.
fn figures(tab: BrowserTab) -> Text { tab.texts(css(".stats dd")).join(" ") }

test "the office sees what hasn't got through, and a teacher sees their own" with test_tabs {
  play(() => {
    the = Cast()
    _ = the.post(march(1), "Acknowledged")
    the.dana.send(acknowledging(the.dana))
    ids = [9, 2, 1, 3, 4, 8].map(day => the.post(march(day), "For March {day}"))
    the.swap(march(4), none)
    the.sam.send(Server.replies.send(ids[0], "Which one?"))
    move_clock(24h)

    tab = each(the.office, the.teacher).open_tab("/")
    expect figures(tab) == "0 1 2 1 3"
    expect tab.texts(css(".what p")) == [4, 1, 2, 9, 3, 8, 9].map(day => "For March {day}")
    expect tab.texts(css(".who strong"))
      == ["Nobody has them that day", "To Dana", "To Dana", "To Sam", "To Dana", "To Sam", "To Sam"]
    expect tab.count(css("small", text: "Dad · 555-0102")) == 3
    expect invited("Theo", :teacher).0.open_tab("/").is_visible("There's nothing to follow up.")
  })
}

test "on a phone, the five counts take at most 160 pixels" with test_tabs {
  play(() => {
    tab = Cast().office.open_tab("/")
    tab.resize(390, 844)
    expect figures(tab) == "0 0 0 0 0" and tab.texts(css(".stats dt")).size == 5
    expect tab.bounding_box(css(".stats")).height <= 160.0
    expect not tab.overflows_horizontally(css("html"))
  })
}

test "the office clears a flag by giving the day to someone" with test_tabs {
  play(() => {
    the = Cast()
    the.swap(march(31), none)
    _ = the.post(march(31), "Pack boots")
    tab = the.office.open_tab("/")
    tab.click("Schedule")
    tab.click(css(".day strong", text: "Nobody"))
    tab.type("Give it to", "Sam")
    tab.click("Swap")
    tab.click("Follow up")
    expect figures(tab) == "0 0 0 0 1" and notes_of(the.sam).size == 1
  })
}

test "a morning's note is due from the last weekday before its day" {
  play(() => {
    the = Cast()
    for day in [2, 6, 7, 8, 9] { _ = the.post_for(morning(day), "{day}") }
    _ = the.post_for(afternoon(8), "8pm")
    var due_each_day = List<Text>()
    for _ in 1..=8 {
      listed = the.office.send(Server.attention.list())
      expect listed.due.size + listed.coming.size == 6
      due_each_day.push(listed.due.map(it => it.text).join(" "))
      move_clock(24h)
    }

    expect due_each_day == ["2", "2", "2", "2", "2 6 7 8", "2 6 7 8", "2 6 7 8", "2 6 7 8 8pm 9"]
  })
}

test "within a day, mornings come first on each list" with test_tabs {
  play(() => {
    the = Cast()
    for when in [afternoon(4), afternoon(3), morning(4), morning(3)] {
      id = the.post_for(when, "{when.date.day} {when.part.phrase}")
      the.dana.send(Server.replies.send(id, "Which ones?"))
    }

    by_day: List<Text> = ["3 before school", "3 after school", "4 before school", "4 after school"]
    listed = the.office.send(Server.attention.list())
    expect listed.coming.map(it => it.text) == by_day
    expect listed.replied.map(it => it.text) == by_day
    move_clock(24h * 3)
    expect the.office.send(Server.attention.list()).due.map(it => it.text) == by_day

    the.office.send(Server.guardians.remove(the.maya, the.dana_id))
    tab = the.office.open_tab("/")
    expect tab.texts(css(`[aria-label="Flagged to the office"] .what p`)) == by_day
    expect tab.texts(css(`[aria-label="Flagged to the office"] .who strong`))[2..]
      == ["Nobody has them that morning", "Nobody has them that day"]
  })
}

test "notes with new replies go by day, then mornings first, then as posted" with test_tabs {
  play(() => {
    the = Cast()
    times = [afternoon(5), afternoon(3), morning(5), morning(3), afternoon(3)]
    ids = List.filled_by(5, i => the.post_for(times[i], ["A", "B", "C", "D", "E"][i]))
    for id in reverse ids { the.dana.send(Server.replies.send(id, "Which ones?")) }
    for tab in [the.office.open_tab("/"), the.teacher.open_tab("/")] {
      expect tab.texts(css(`[aria-label="With new replies"] .what p`)) == ["D", "B", "E", "C", "A"]
    }
  })
}

test "a note is flagged for as long as its guardian can't sign in" {
  play(() => {
    (the, since) = (Cast(), checkpoint())
    rosa_id = the.office.send(Server.people.invite("Rosa", "rosa@example.com", :guardian))
    the.office.send(Server.guardians.add(the.maya, rosa_id, Contact {}))
    the.swap(march(4), rosa_id)
    code = mailed_code("rosa", since)
    _ = the.post(march(4), "Pack boots")
    expect the.flagged().size == 1
    anonymous().send(Server.reset.set_password(code, "a-password"))
    expect the.flagged().size == 0
    the.office.send(Server.people.set_disabled(rosa_id, true))
    expect the.flagged().size == 1
    the.office.send(Server.people.set_disabled(rosa_id, false))
    expect the.flagged().size == 0
  })
}

test "a note that's passed on isn't acknowledged, and comes back if it moves" with test_tabs {
  play(() => {
    the = Cast()
    id = the.post(march(4), "Pack boots")
    tab = the.office.open_tab("/")
    tab.click("Passed on…")
    tab.type("Whom you told, and how", "Phoned Dana")
    tab.click("Mark as passed on")
    expect figures(tab) == "0 0 0 0 0" and not notes_of(the.dana)[0].is_acknowledged
    expect the.teacher.open_tab("/notes/{id}").is_visible("Passed on by Olive: Phoned Dana")

    the.swap(march(4), the.sam_id)
    wait(5s)
    expect figures(tab) == "0 0 0 0 1"
    expect the.office.send(Server.attention.pass_on(id, Seen.of(1), "Phoned Dana")) fails e
      and e.code == "changed_elsewhere"
    expect the.teacher.send(Server.attention.pass_on(id, Seen.of(2), "Told Sam")) fails e
      and e.kind is :forbidden
  })
}

test "a new reply's row doesn't read \"To\" with no name" with test_tabs {
  play(() => {
    the = Cast()
    id = the.post(march(4), "Pack boots")
    the.dana.send(Server.replies.send(id, "Which ones?"))
    the.swap(march(4), none)
    the.pass_on(id, "Phoned Grandpa")
    expect the.office.open_tab("/").texts(css(".who strong")) == ["With the office"]
  })
}

test "a withdrawn note's row says so under \"With new replies\", on lists that are open"
    with test_tabs {
  play(() => {
    the = Cast()
    (pickup, book) = (the.post(march(4), "Pickup at 3"), the.post(march(4), "Library book"))
    the.dana.send(Server.replies.send(pickup, "Is that still on?"))
    the.dana.send(Server.replies.send(book, "Which one?"))
    rows = `[aria-label="With new replies"] li`
    (pickup_row, book_row) = (css(rows, showing: "Pickup at 3"), css(rows, showing: "Library book"))
    tab = each(the.office, the.teacher).open_tab("/follow-up")
    book_before = tab.texts(book_row)
    the.withdraw(pickup)
    wait(5s)
    for words in ["Withdrawn", "Dana: Is that still on? New", "To Dana", "Mom · 555-0101"] {
      expect tab.has_text(pickup_row, words)
    }

    expect tab.texts(book_row) == book_before and not tab.has_text(book_row, "Withdrawn")
  })
}

type Ending = still_open | passed_on | withdrawn

test "a follow-up row always names its note's adult, or says that it has none" with test_tabs {
  set_time_limit(2m)
  (has_adult, ending) = (each(true, false), each(Ending.all))
  play(() => {
    the = Cast()
    id = the.post(march(4), "Pack boots")
    the.dana.send(Server.replies.send(id, "Which ones?"))
    the.swap(march(4), if has_adult { the.sam_id } else { none })
    match ending {
      :still_open => {}
      :passed_on => the.pass_on(id, "Phoned")
      :withdrawn => the.withdraw(id)
    }

    expected: Text = match (has_adult, ending) {
      (true, _) => "To Sam"
      (false, :still_open) => "Nobody has them that day"
      (false, _) => "With the office"
    }

    expect the.office.open_tab("/").texts(css(".who strong"))
      == List.filled(if ending is :still_open { 2 } else { 1 }, expected)
  })
}

type Standing = waiting | acknowledged | passed_on | with_nobody | unreachable

test "wherever staff see a note's words, it says \"Withdrawn\" just if it is" with test_tabs {
  set_time_limit(2m)
  (standing, is_withdrawn) = (each(Standing.all), each(true, false))
  play(() => {
    the = Cast()
    id = the.post(march(4), "Pack boots")
    the.dana.send(Server.replies.send(id, "Which ones?"))
    match standing {
      :waiting => {}
      :acknowledged => the.dana.send(acknowledging(the.dana))
      :passed_on => the.pass_on(id, "Phoned")
      :with_nobody => the.swap(march(4), none)
      :unreachable => the.office.send(Server.people.set_disabled(the.dana_id, true))
    }

    if is_withdrawn { the.withdraw(id) }
    for staff in [copy the.office, copy the.teacher] {
      for address in ["/follow-up", "/notes", "/notes/{id}"] {
        shown = staff.open_tab(address).texts(css("li, tr, article", showing: "Pack boots"))
        expect not shown.is_empty() and shown.all(it => it.contains("Withdrawn") == is_withdrawn)
      }
    }
  })
}

// ## Whether a guardian can sign in

type AccountStep = invite | withdraw | disable | enable | ask_for_link | use_link(which: u8)
type AccountSteps = List<AccountStep> where it.size <= 8

// Some steps are refused, as when there's no invitation left to withdraw.
fn take_step(the: Cast, rosa_id: Str, since: Checkpoint, step: AccountStep) {
  _ = match step {
    :invite => the.office.post_call(Server.people.invite("Rosa", "rosa@example.com", :guardian))
    :withdraw => the.office.post_call(Server.people.withdraw(rosa_id))
    :disable => the.office.post_call(Server.people.set_disabled(rosa_id, true))
    :enable => the.office.post_call(Server.people.set_disabled(rosa_id, false))
    :ask_for_link => anonymous().post_call(Server.reset.send_link("rosa@example.com"))
    :use_link(which) => {
      links =
        since.outgoing_calls("MAIL rosa@example.com").filter(it => it.body.contains("/reset#"))
      line = links.reversed()[Int(which) % links.size].body.lines()[0]
      anonymous().post_call(Server.reset.set_password(line.cut('#').1 else line, "a-password"))
    }
  }
}

fn rosa_can_read_it() -> Bool {
  reply = anonymous().post_call(Server.account.sign_in("rosa@example.com", "a-password"))
  expect reply.status() != 429
  reply.status() == 200 and not notes_of(as_user("rosa").with_login(reply)).is_empty()
}

// The flag goes by the app's own record of each account, so this compares it with really trying.
fn compare_flag_with_signing_in(steps: [AccountStep]) {
  (the, since) = (Cast(), checkpoint())
  rosa_id = the.office.send(Server.people.invite("Rosa", "rosa@example.com", :guardian))
  the.office.send(Server.guardians.add(the.maya, rosa_id, Contact {}))
  the.swap(march(4), rosa_id)
  _ = the.post(march(4), "Pack boots")
  wait(20s)
  for step in steps {
    take_step(the, rosa_id, since, step)
    wait(2m)
    expect the.flagged().size == if rosa_can_read_it() { 0 } else { 1 }
  }
}

test "a note is flagged just when its guardian can't get to it" (steps: AccountSteps) {
  set_time_limit(5m)
  play(() => compare_flag_with_signing_in(steps))
}

test "a note's flag is right after any two things happen to its guardian's unused invitation" {
  set_time_limit(5m)
  steps: List<AccountStep> = [:invite, :withdraw, :disable, :enable, :ask_for_link]
  (first, second) = (each(steps), each(steps))
  play(() => compare_flag_with_signing_in([
    first,
    second,
    :use_link(0),
    :enable,
    :use_link(0),
    :invite,
  ]))
}
