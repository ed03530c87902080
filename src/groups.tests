// Which children are in the same group, however the office typed its name.
import test_tabs { BrowserTab, css }
import server/scenarios
import ./cast { Cast }
import ./child { march }
import ./main { play }

with scenarios, test_tabs

fn group_buttons(form: BrowserTab) -> List<Text> { form.texts(css(".picker > .row button")) }

// The children under "Who will get it".
fn children_in_preview(form: BrowserTab) -> List<Text> {
  form.texts(css("aside li > div")).map(line => line.cut_text("with").0.trim())
}

// Each entry of the table's filter is a group and how many rows it has.
fn filter_entries(table: BrowserTab) -> List<Text> {
  table.click("Filter by Group")
  table.texts(css("[popover] label"))
}

test "stray spaces in a group's name leave no child out of its notes" {
  play(() => {
    the = Cast()
    _ = the.add_child("Ben", group: "Owls ")
    _ = the.add_child("Cy", group: "Big  Owls")
    the.add_child("Di", group: "Foxes").change_group(" Big Owls")

    form = the.teacher.open_tab("/new-note")
    expect group_buttons(form) == ["All of Big Owls", "All of Owls"]
    form.click("All of Big Owls")
    expect children_in_preview(form) == ["Cy", "Di"]

    form.reload()
    form.click("All of Owls")
    form.type("Note", "Boots")
    form.click("Post")
    expect form.is_visible("Posted 2 notes.")
    expect the.board().map(it => it.child) == ["Ben", "Maya"]
    expect filter_entries(form) == ["Owls 2"]
    expect filter_entries(the.office.open_tab("/children")) == ["Big Owls 2", "Owls 2"]
  })
}

// ## Any way of typing a group

const names: List<Text> = ["Big Owls", "big Owls", "BigOwls", "Owls", ""]
const gaps: List<Text> = [" ", "  ", "\u{a0}", " \t "]

type Name = Int where 0 <= it < names.size
type Gap = Int where 0 <= it < gaps.size
data Typing { name: Name, before: Gap?, between: Gap, after: Gap?, is_a_change: Bool }
type Typings = List<Typing> where it.size <= 6

fn Typing.text(self) -> Text {
  (before, after) = (@before.map(it => gaps[it]) else "", @after.map(it => gaps[it]) else "")
  "{before}{names[@name].replace(" ", gaps[@between])}{after}"
}

test "each group has one button, for just its children, and one entry in each filter" (
  typings: Typings,
) {
  set_time_limit(5m)
  play(() => {
    the = Cast()
    var ids: List<Text> = [the.maya], members = Map<Text, List<Text>>()
    members["Owls"] = ["Maya"]
    for i, typing in typings {
      first_group = if typing.is_a_change { "Foxes" } else { typing.text() }
      pupil = the.add_child("Pupil {i}", group: first_group)
      if typing.is_a_change { pupil.change_group(typing.text()) }
      members.get_or_insert(names[typing.name], []).push("Pupil {i}")
      ids.push(pupil.child_id)
    }

    groups = members.keys().filter(it => it != "").sorted()
    for group in groups {
      form = the.teacher.open_tab("/new-note")
      expect group_buttons(form) == groups.map(it => "All of {it}")
      form.click("All of {group}")
      expect members.get(group) == children_in_preview(form)
      form.close()
    }

    for id in ids { _ = the.about(id).post(march(4), "Boots") }
    entries = groups.map(group => "{group} {members.get(group)?.size else 0}")
    for address in ["/children", "/notes"] {
      expect filter_entries(the.teacher.open_tab(address)).sorted() == entries
    }
  })
}
