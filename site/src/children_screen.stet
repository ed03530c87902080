// The staff's list of children.
import fields
import icons { Icon }
import router
import extra/data_table { DataTable, column }
import ../../src/account
import ../../src/children { ListedChild }
import ./layout { Shell }
import ./parts { Field, FormButtons, Modal }

// The search only reads a row's fields, so these have the words that its cells show.
data ChildRow { child: ListedChild, adult: Text, coverage: Text }

ChildRow is fields.Fields

fn ChildRow.new(child: ListedChild) -> ChildRow {
  ChildRow { child, adult: child.adult else "Nobody", coverage: coverage(child).0 }
}

// The words of a child's badge, and its tone.
fn coverage(child: ListedChild) -> (Text, Literal) {
  if child.has_left { return ("Has left", "") }
  if child.uncovered_days == 0 { return ("Every day covered", "success") }
  ("{child.uncovered_days.with_noun("day", "days")} with nobody", "danger")
}

view ChildrenScreen() at "/children" in Shell {
  live me = await Server.account.me()
  live listed = await Server.children.list(none)
  live columns = [
    column("child.name", "Child"),
    column("child.group", "Group", filter: true),
    column("child.adult", "Today's grown-up", also_shows: ["adult"]),
    column("child.uncovered_days", "Next two weeks", also_shows: ["coverage"]),
  ]
  live rows = @listed.map(child => ChildRow(child))
  live table = data_table.table(@rows, row => row.child.id, @columns, default_sort: "child.name")
  var is_adding = false

  <title>"Children"</title>
  <header>
    <h1>"Children"</h1>
    if @me.is_office {
      <button class="primary" on.click={@is_adding = true}>
        <Icon name={icons.plus}/>"Add a child"
      </button>
    }
  </header>
  <DataTable table={@table} label="Children" empty="No children have been added yet.">
    view cell(row, field) {
      match field {
        "child.name" if @me.is_office => <a class="row-link" href="/children/{row.child.id}">
          {row.child.name}
        </a>
        "child.adult" => "{row.adult}"
        "child.uncovered_days" => <span class="badge {coverage(row.child).1}">{row.coverage}</span>
        else => "{@table.cell_text(row, field)}"
      }
    }
  </DataTable>
  if @is_adding { <NewChild on.close={@is_adding = false}/> }
}

view NewChild(on.close) {
  <Modal title="New child" on.close={on.close()}>
    <form
      on.submit={
        id = await Server.children.add(form)
        router.push("/children/{id}")
      }
    >
      <Field label="Child's name" name="name" required autocomplete="off"/>
      <Field label="Group or class (optional)" name="group"/>
      <FormButtons submit="Add" on.cancel={on.close()}/>
    </form>
  </Modal>
}
