// Which children are in the same group, however the office typed its name.
import calls { Edit }
import test_tabs { BrowserTab, css }
import server/scenarios
import ./cast { Cast }
import ./children { Profile }
import ./main { play }

with scenarios, test_tabs

fn change_group(the: Cast, child_id: Str, group: Str) {
  was = the.office.send(Server.children.get(child_id))
  _ = the.office.send(Server.children.update(child_id, Edit.of(was, Profile { ..was, group })))
}

fn group_buttons(form: BrowserTab) -> List<Text> { form.texts(css(".picker > .row button")) }

fn chosen_children(form: BrowserTab) -> List<Text> {
  form.texts(css("aside li > div")).map(line => line.cut_text("with").0.trim())
}

// Each entry of the table's filter is a group and how many rows it has.
fn filter_entries(table: BrowserTab) -> List<Text> {
  table.click("Filter by Group")
  table.texts(css("[popover] label"))
}

test "stray spaces in a group's name leave no child out of its notes" {
  play(() => {
    the = Cast()
    _ = the.office.send(Server.children.add("Ben", "Owls "))
    _ = the.office.send(Server.children.add("Cy", "Big  Owls"))
    change_group(the, the.office.send(Server.children.add("Di", "Foxes")), " Big Owls")

    form = the.teacher.open_tab("/new-note")
    expect group_buttons(form) == ["All of Big Owls", "All of Owls"]
    form.click("All of Big Owls")
    expect chosen_children(form) == ["Cy", "Di"]

    form.reload()
    form.click("All of Owls")
    form.type("Note", "Boots")
    form.click("Post")
    expect form.is_visible("Posted 2 notes.")
    expect the.board().map(it => it.child) == ["Ben", "Maya"]
    expect filter_entries(form) == ["Owls 2"]
    expect filter_entries(the.office.open_tab("/children")) == ["Big Owls 2", "Owls 2"]
  })
}
