// The search boxes of the Notes, Children and People tables.
import calls { Edit, Seen }
import test_tabs { BrowserTab, css }
import server/scenarios { move_clock, wait }
import ./cast { Cast, acknowledging }
import ./child { march, morning }
import ./main { play }
import ./people
import ./replies
import ./tables { children_found, notes_found, search }

with scenarios, test_tabs

test "the Notes table finds a note by its day as that's shown, and by its date" {
  play(() => {
    the = Cast()
    _ = (the.post(march(4), "A"), the.post_for(morning(4), "B"), the.post(march(2), "C"))
    table = the.teacher.open_tab("/notes")
    for words in ["Thursday", "Mar 4", "2027-03-04"] {
      expect notes_found(table, words) == ["B", "A"]
    }

    expect notes_found(table, "before school") == ["B"]
    for words in ["Tomorrow", "2027-03-02"] { expect notes_found(table, words) == ["C"] }
    expect notes_found(table, "") == ["C", "B", "A"]

    move_clock(24h)
    wait(6m)  // A screen that's left open asks for the date every five minutes.
    expect notes_found(table, "Today") == ["C"] and notes_found(table, "Tomorrow").is_empty()
  })
}

test "the Children table finds who has nobody, and who is covered" {
  play(() => {
    the = Cast()
    _ = the.add_child("Ben")
    table = the.office.open_tab("/children")
    for words in ["Nobody", "with nobody"] { expect children_found(table, words) == ["Ben"] }
    for words in ["covered", "Dana"] { expect children_found(table, words) == ["Maya"] }
  })
}

test "the Children table sorts by the number of days, and has Nobody last either way" {
  play(() => {
    the = Cast()
    _ = the.add_child("Ben")
    leo = the.add_child_living_with("Leo", [the.sam_id])
    for day in [3, 4] { leo.swap(march(day), none) }
    table = the.office.open_tab("/children")
    for (header, order) in [
      ("Today's grown-up", "Maya Leo Ben"), ("Today's grown-up", "Leo Maya Ben"),
      ("Next two weeks", "Maya Leo Ben"), ("Next two weeks", "Ben Leo Maya"),
    ] {
      table.click(css("th button", text: header))
      expect children_found(table, "").join(" ") == order
    }
  })
}

// ## Every word of every table

// This has each kind of cell that the tables draw.
fn busy_school() -> Cast {
  the = Cast()
  _ = (the.post(march(1), "Library book"), the.post_for(morning(2), "Boots"))
  the.dana.send(acknowledging(the.dana))
  the.dana.send(Server.replies.send(the.post(march(3), "Concert"), "é".repeat(101)))
  the.withdraw(the.post(march(4), "Pickup at 3"))
  the.pass_on(the.post(march(8), "Inhaler"), "Phoned")
  the.swap(march(5), none)
  _ = the.post(march(5), "Skates")

  jo_id = the.office.send(Server.people.invite("Grandma Jo", "jo@example.com", :guardian))
  _ = the.add_child_living_with("Leo", [jo_id]).post(march(31), "Hat")
  the.office.send(Server.people.set_disabled(the.sam_id, true))
  _ = the.add_child("Ben", group: "Big  Owls")
  the.add_child("Ivy", group: "Foxes").mark_as_left()
  move_clock(24h)
  the
}

test "each table finds each row by every word that it shows" {
  set_time_limit(2m)
  (address, row_count) = each(("/notes?from=2027-03-01", 7), ("/children", 4), ("/people", 6))
  play(() => {
    table = busy_school().office.open_tab(address)
    (rows, second_lines) = (table.texts(css("tbody tr")), table.texts(css("tbody small")))
    expect rows.size == row_count
    for i, row in rows {
      // `texts` puts no space before a cell's second line.
      shown = if second_lines.get(i) is some(line) { row.replace(line, " {line}") } else { row }
      for words in shown.words().list() + [shown] {
        expect search(table, words, "tbody tr").has(row)
      }
    }
  })
}
