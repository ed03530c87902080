// Every note, in a table that staff can search and filter.
import time { Date }
import extra/data_table { DataTable, FilterOption, column }
import ../../src/account
import ../../src/board
import ../../src/status { Status }
import ./layout { Shell }
import ./new_note_screen { NewNoteLink }
import ./note_parts { ReplyLine, StatusBadge, day_and_part, status_label }

view BoardScreen(edit from: Date? = none) at "/notes" in Shell {
  live me = await Server.account.me()
  live listed = await Server.board.list(@from)
  live statuses = Status.all.map(it => FilterOption { value: it.name, label: status_label(it) })
  live columns = [
    column("child", "Child"),
    column("date", "Day"),
    column("text", "Note", sortable: false, cell_class: "wrap"),
    column("reply.line", "Latest reply", sortable: false, cell_class: "wrap", also_shows: [
      "reply.mark",
    ]),
    column("recipient", "Goes to"),
    column("status", "Status", options: @statuses),
    column("author", "From", filter: true),
    column("group", "Group", filter: true, hidden: true),
  ]
  live table = data_table.table(@listed, row => row.id, @columns, default_sort: "date")

  <title>"Notes"</title>
  <header>
    <h1>"Notes"</h1>
    <NewNoteLink/>
  </header>
  <DataTable table={@table} label="Notes" empty="There are no notes for these days.">
    view filters() {
      <label class="from">
        "Starting"
        <input type="date" value={@from else @me.today} on.change={@from = value}/>
      </label>
    }
    view cell(row, field) {
      match field {
        "child" => <a class="row-link" href="/notes/{row.id}">{row.child}</a>
        "date" => "{day_and_part(row.date, row.part, @me.today)}"
        "text" => <span class="excerpt">{row.text}</span>
        "reply.line" => if row.reply is some(reply) { <ReplyLine reply={reply}/> }
        "status" => <StatusBadge status={row.status}/>
        else => "{@table.cell_text(row, field)}"
      }
    }
  </DataTable>
}
