// The staff's list of children.
import icons { Icon }
import router
import extra/data_table { DataTable, column }
import ../../src/account
import ../../src/children
import ./layout { Shell }
import ./parts { Field, FormButtons, Modal }

view ChildrenScreen() at "/children" in Shell {
  live me = await Server.account.me()
  live listed = await Server.children.list(none)
  live columns = [
    column("name", "Child"),
    column("group", "Group", filter: true),
    column("adult", "Today's grown-up"),
    column("uncovered_days", "Next two weeks"),
  ]
  live table = data_table.table(@listed, row => row.id, @columns, default_sort: "name")
  var is_adding = false

  <title>"Children"</title>
  <header>
    <h1>"Children"</h1>
    if @me.is_office {
      <button class="primary" on.click={@is_adding = true}>
        <Icon name={icons.plus}/>"Add a child"
      </button>
    }
  </header>
  <DataTable table={@table} label="Children" empty="No children have been added yet.">
    view cell(row, field) {
      match field {
        "name" if @me.is_office => <a class="row-link" href="/children/{row.id}">{row.name}</a>
        "adult" => "{row.adult else "Nobody"}"
        "uncovered_days" => <Coverage child={row}/>
        else => "{@table.cell_text(row, field)}"
      }
    }
  </DataTable>
  if @is_adding { <NewChild on.close={@is_adding = false}/> }
}

view Coverage(child: children.ListedChild) {
  if child.has_left {
    <span class="badge">"Has left"</span>
  } else if child.uncovered_days == 0 {
    <span class="badge success">"Every day covered"</span>
  } else {
    <span class="badge danger">"{child.uncovered_days.with_noun("day", "days")} with nobody"</span>
  }
}

view NewChild(on.close) {
  <Modal title="New child" on.close={on.close()}>
    <form
      on.submit={
        id = await Server.children.add(form)
        router.push("/children/{id}")
      }
    >
      <Field label="Child's name" name="name" required autocomplete="off"/>
      <Field label="Group or class (optional)" name="group"/>
      <FormButtons submit="Add" on.cancel={on.close()}/>
    </form>
  </Modal>
}
