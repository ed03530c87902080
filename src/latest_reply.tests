import calls { Edit, Seen }
import test_tabs { BrowserTab, css }
import server/scenarios { checkpoint, kill, start, wait }
import ./cast { Cast, acknowledging, notes_of }
import ./child { march, morning }
import ./guardians { Contact }
import ./main { play }
import ./people { invited }
import ./replies { SeenThread }
import ./tables { notes_found }

with scenarios

const replied = "With new replies"
const for_later = "Unacknowledged, for later"

// Each reply in that group of the follow-up list, with its mark.
fn replies_under(tab: BrowserTab, title: Str) -> List<Text> {
  tab.texts(css(`[aria-label="` + title + `"] .reply`))
}

data Lists { follow_ups: List<BrowserTab>, tables: List<BrowserTab> }

// Tess's and the office's.
fn open_lists(the: Cast) -> Lists {
  staff = [copy the.teacher, copy the.office]
  Lists {
    follow_ups: staff.map(it => it.open_tab("/follow-up")),
    tables: staff.map(it => it.open_tab("/notes")),
  }
}

fn reply_cells(table: BrowserTab) -> List<Text> { table.texts(css("tbody td:nth-child(4)")) }

// The line is in those groups and in the table's first row, and no other reply is anywhere.
fn expect_shown(lists: Lists, line: Str, under: [Str]) {
  wait(5s)
  for tab in lists.follow_ups {
    expect tab.count(css(".reply")) == under.size
    for title in under { expect replies_under(tab, title) == [line] }
    expect tab.is_visible(css("h2", text: replied)) == under.has(replied)
  }

  for tab in lists.tables {
    expect tab.count(css(".reply")) == 1 and reply_cells(tab)[0] == line
  }
}

test "open lists show a reply under its own note, and leave the other as it was" with test_tabs {
  play(() => {
    the = Cast()
    (boots, _) = (the.post_for(morning(4), "Pack boots"), the.post_for(morning(4), "Library book"))
    (lists, book_row) = (open_lists(the), css(".list > li", showing: "Library book"))
    rows_before = lists.follow_ups.map(tab => tab.texts(book_row))
    the.dana.send(Server.replies.send(boots, "Her boots are too small"))

    line = "Dana: Her boots are too small New"
    expect_shown(lists, line, [replied, for_later])
    expect lists.follow_ups.map(tab => tab.texts(book_row)) == rows_before
    expect lists.follow_ups[0].texts(css(".what p, .reply"))
      == ["Pack boots", line, "Pack boots", line, "Library book"]
    for tab in lists.tables {
      expect tab.texts(css("th"))[3] == "Latest reply" and reply_cells(tab) == [line, ""]
      for words in ["small", "Dana: Her boots", "New"] {
        expect notes_found(tab, words) == ["Pack boots"]
      }
    }
  })
}

test "the latest reply is shown, and the school's answer only takes its mark" with test_tabs {
  play(() => {
    the = Cast()
    (id, lists) = (the.post(march(4), "Pack boots"), open_lists(the))
    for text in ["Which boots?", "Found them"] { the.dana.send(Server.replies.send(id, text)) }
    expect_shown(lists, "Dana: Found them New", [replied, for_later])

    seen = SeenThread { note_id: id, guardian_id: the.dana_id, message_count: 2 }
    the.teacher.send(Server.replies.answer(seen, "Thank you"))
    expect_shown(lists, "Dana: Found them", [for_later])
    for words in ["Which", "Thank", "New"] { expect notes_found(lists.tables[0], words).is_empty() }
  })
}

test "a reply that arrives as the school answers is still shown as new" with test_tabs {
  play(() => {
    the = Cast()
    id = the.post(march(4), "Pack boots")
    for text in ["Which boots?", "She has a fever"] { the.dana.send(Server.replies.send(id, text)) }
    seen = SeenThread { note_id: id, guardian_id: the.dana_id, message_count: 1 }
    the.teacher.send(Server.replies.answer(seen, "The red ones"))
    expect_shown(open_lists(the), "Dana: She has a fever New", [replied, for_later])
  })
}

test "after a swap, a reply keeps its writer's name, and a new one comes first" with test_tabs {
  play(() => {
    the = Cast()
    (id, lists) = (the.post(march(4), "Pickup is at six"), open_lists(the))
    the.dana.send(Server.replies.send(id, "I'm working late"))
    the.swap(march(4), the.sam_id)
    expect_shown(lists, "Dana: I'm working late New", [replied, for_later])
    for tab in lists.follow_ups { expect tab.texts(css(".who strong")) == ["To Sam", "To Sam"] }

    the.sam.send(Server.replies.send(id, "I can do it"))
    expect_shown(lists, "Sam: I can do it New", [replied, for_later])

    sams = SeenThread { note_id: id, guardian_id: the.sam_id, message_count: 1 }
    the.teacher.send(Server.replies.answer(sams, "Thank you"))
    expect_shown(lists, "Dana: I'm working late New", [replied, for_later])

    the.office.send(Server.replies.mark_read(SeenThread { ..sams, guardian_id: the.dana_id }))
    expect_shown(lists, "Sam: I can do it", [for_later])
  })
}

test "a reply stays new through an edit, a withdrawal, being seen and a restart" with test_tabs {
  play(() => {
    the = Cast()
    id = the.post(march(3), "Concert")
    the.dana.send(Server.replies.send(id, "See you there"))
    the.dana.send(acknowledging(the.dana))
    the.reword(id, "Recital")
    the.withdraw(id)
    expect_shown(open_lists(the), "Dana: See you there New", [replied])

    kill()
    start([])
    expect_shown(open_lists(the), "Dana: See you there New", [replied])
    expect not notes_of(the.dana)[0].is_acknowledged
  })
}

test "a reply is cut after 100 characters, and the note's page has all of it" with test_tabs {
  play(() => {
    the = Cast()
    (id, lists, hundred) = (the.post(march(4), "Pack boots"), open_lists(the), "é".repeat(100))
    the.dana.send(Server.replies.send(id, hundred))
    expect_shown(lists, "Dana: {hundred} New", [replied, for_later])

    the.dana.send(Server.replies.send(id, "{hundred} zebra"))
    expect_shown(lists, "Dana: {hundred}… New", [replied, for_later])
    expect notes_found(lists.tables[0], "zebra").is_empty()
    expect the.teacher.open_tab("/notes/{id}").texts(css(".messages p"))
      == [hundred, "{hundred} zebra"]
  })
}

expect shortened("😀".repeat(101)) == "😀".repeat(100) + "…"

test "due and flagged rows show a reply too, but a call back doesn't" with test_tabs {
  play(() => {
    the = Cast()
    (id, lists) = (the.post(march(1), "Pack boots"), open_lists(the))
    the.dana.send(Server.replies.send(id, "Which boots?"))
    expect_shown(lists, "Dana: Which boots? New", [replied, "Unacknowledged and due"])

    the.pass_on(id, "Phoned Dana")
    the.change_day(id, march(2))
    the.office.send(Server.guardians.remove(the.maya, the.dana_id))
    expect_shown(lists, "Dana: Which boots? New", [replied, "Flagged to the office"])
    for tab in lists.follow_ups { expect tab.is_visible(css("h2", text: "Tell them it's off")) }
  })
}

test "a parent in the office is shown no reply about their own child, even their own"
    with test_tabs {
  play(() => {
    (the, (pat, pat_id)) = (Cast(), invited("Pat", :office))
    the.office.send(Server.guardians.add(the.maya, pat_id, Contact {}))
    id = the.post(march(4), "Pack boots")
    the.dana.send(Server.replies.send(id, "Pat lost them"))
    the.swap(march(4), pat_id)
    pat.send(Server.replies.send(id, "Found them"))

    tab = pat.open_tab("/follow-up")
    expect tab.texts(css(".what p, .reply")) == ["Pack boots"]
    tab.visit("/notes")
    expect reply_cells(tab) == [""]
    expect not tab.received_text().contains("Pat lost them")
    expect_shown(open_lists(the), "Pat: Found them New", [replied, for_later])
  })
}

test "a teacher's table has a colleague's note without its reply" with test_tabs {
  play(() => {
    (the, (theo, _)) = (Cast(), invited("Theo", :teacher))
    tesses = the.post(march(4), "Pack boots")
    theos = Cast { ..the, teacher: theo }.post(march(5), "Library book")
    the.dana.send(Server.replies.send(tesses, "They're too small"))
    the.dana.send(Server.replies.send(theos, "It's lost"))

    tab = theo.open_tab("/notes")
    expect reply_cells(tab) == ["", "Dana: It's lost New"]
    expect notes_found(tab, "small").is_empty() and not tab.received_text().contains("too small")
  })
}
