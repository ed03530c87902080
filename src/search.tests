// The search boxes of the Notes, Children and People tables.
import test_tabs { BrowserTab, css }
import server/scenarios { move_clock, wait }
import ./cast { Cast }
import ./child { march, morning }
import ./children
import ./main { play }

with scenarios, test_tabs

fn search(table: BrowserTab, words: Str, selector: Str) -> List<Text> {
  table.type(css("input[type=search]"), words)
  wait(2s)
  table.texts(css(selector))
}

fn notes_found(table: BrowserTab, words: Str) -> Text { search(table, words, ".excerpt").join(" ") }

fn children_found(table: BrowserTab, words: Str) -> Text {
  search(table, words, "tbody td:first-child").join(" ")
}

test "the Notes table finds a note by its day as that's shown, and by its date" {
  play(() => {
    the = Cast()
    _ = (the.post(march(4), "A"), the.post_for(morning(4), "B"), the.post(march(2), "C"))
    table = the.teacher.open_tab("/notes")
    for words in ["Thursday", "Mar 4", "2027-03-04"] { expect notes_found(table, words) == "B A" }
    expect notes_found(table, "before school") == "B"
    for words in ["Tomorrow", "2027-03-02"] { expect notes_found(table, words) == "C" }
    expect notes_found(table, "") == "C B A"

    move_clock(24h)
    wait(6m)  // A screen that's left open asks for the date every five minutes.
    expect notes_found(table, "Today") == "C" and notes_found(table, "Tomorrow") == ""
  })
}

test "the Children table finds who has nobody, and who is covered" {
  play(() => {
    the = Cast()
    _ = the.office.send(Server.children.add("Ben", ""))
    table = the.office.open_tab("/children")
    for words in ["Nobody", "with nobody"] { expect children_found(table, words) == "Ben" }
    for words in ["covered", "Dana"] { expect children_found(table, words) == "Maya" }
  })
}

test "the Children table sorts by the number of days, and has Nobody last either way" {
  play(() => {
    the = Cast()
    _ = the.office.send(Server.children.add("Ben", ""))
    leo = the.with_child("Leo", [the.sam_id])
    for day in [3, 4] { leo.swap(march(day), none) }
    table = the.office.open_tab("/children")
    for (header, order) in [
      ("Today's grown-up", "Maya Leo Ben"), ("Today's grown-up", "Leo Maya Ben"),
      ("Next two weeks", "Maya Leo Ben"), ("Next two weeks", "Ben Leo Maya"),
    ] {
      table.click(css("th button", text: header))
      expect children_found(table, "") == order
    }
  })
}
