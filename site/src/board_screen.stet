// Every note, in a table that staff can search and filter.
import fields
import time { Date }
import extra/data_table { DataTable, FilterOption, column }
import ../../src/account
import ../../src/board { Summary }
import ../../src/status { Status }
import ./layout { Shell }
import ./new_note_screen { NewNoteLink }
import ./note_parts { ReplyLine, StatusBadge, relative_day_and_part, status_label, when_of }

// The search only reads a row's fields, so the day is one too, in the words that its cell shows.
data NoteRow { note: Summary, day: Text }

NoteRow is fields.Fields

// Wording a date is slow, so the notes for one part of a day, which come together, share that.
fn note_rows(notes: [Summary], today: Date) -> List<NoteRow> {
  var rows = List<NoteRow>()
  for note in notes {
    day = match rows.last() {
      some(last) if when_of(last.note) == when_of(note) => copy last.day
      else => relative_day_and_part(when_of(note), today)
    }

    rows.push(NoteRow { note, day })
  }

  rows
}

view BoardScreen(edit from: Date? = none) at "/notes" in Shell {
  live me = await Server.account.me()
  live listed = await Server.board.list(@from)
  live statuses = Status.all.map(it => FilterOption { value: it.name, label: status_label(it) })
  live columns = [
    column("note.child", "Child"),
    column("note.date", "Day", also_shows: ["day"]),
    column("note.text", "Note", sortable: false, cell_class: "wrap"),
    column("note.reply.line", "Latest reply", sortable: false, cell_class: "wrap", also_shows: [
      "note.reply.mark",
    ]),
    column("note.recipient", "Goes to"),
    column("note.status", "Status", options: @statuses),
    column("note.author", "From", filter: true),
    column("note.group", "Group", filter: true, hidden: true),
  ]
  live rows = note_rows(@listed, @me.today)
  live table = data_table.table(@rows, row => row.note.id, @columns, default_sort: "note.date")

  <title>"Notes"</title>
  <header>
    <h1>"Notes"</h1>
    <NewNoteLink/>
  </header>
  <DataTable table={@table} label="Notes" empty="There are no notes for these days.">
    view filters() {
      <label class="from">
        "Starting"
        <input type="date" value={@from else @me.today} on.change={@from = value}/>
      </label>
    }
    view cell(row, field) {
      match field {
        "note.child" => <a class="row-link" href="/notes/{row.note.id}">{row.note.child}</a>
        "note.date" => "{row.day}"
        "note.text" => <span class="excerpt">{row.note.text}</span>
        "note.reply.line" => if row.note.reply is some(reply) { <ReplyLine reply={reply}/> }
        "note.status" => <StatusBadge status={row.note.status}/>
        else => "{@table.cell_text(row, field)}"
      }
    }
  </DataTable>
}
