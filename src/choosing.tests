// Choosing the children on "Write a note".
import test_tabs { BrowserTab, css }
import server/scenarios
import ./cast { Cast, after_earlier_mail, subjects_to }
import ./main { play }
import ./children

with scenarios, test_tabs

const name_field = "Who it's about"
const refusal = "Choose a child from the list, or clear this name."

// Ben is in Foxes, and Tess has chosen all of Owls and written "Boots".
fn begun_note(the: Cast) -> BrowserTab {
  _ = the.office.send(Server.children.add("Ben", "Foxes"))
  form = the.teacher.open_tab("/new-note")
  form.click("All of Owls")
  form.type("Note", "Boots")
  form
}

fn expect_refused(the: Cast, form: BrowserTab, typed: Str) {
  expect the.board().is_empty() and form.texts(css(".picker .field-error")) == [refusal]
  expect form.value(name_field) == typed and form.value("Note") == "Boots"
  expect form.is_visible("Remove: Maya (Owls)")
}

test "a name that's typed but not picked stops the note until it's picked" {
  play(() => {
    the = Cast()
    (form, since) = (begun_note(the), after_earlier_mail())
    form.type(name_field, "Benn")
    form.press("enter")
    expect the.board().is_empty()
    form.click("Post")
    expect_refused(the, form, "Benn")
    expect subjects_to("Dana", since).is_empty()

    form.type(name_field, "Ben")
    form.click("Post")
    expect_refused(the, form, "Ben")

    form.click(name_field)
    if each(true, false) { form.click("Ben (Foxes)") } else { form.press("enter") }
    form.press_in(name_field, "enter")
    expect the.board().is_empty() and not form.is_visible(refusal)
    form.click("Post")
    expect form.is_visible("Posted 2 notes.")
    expect the.board().map(it => it.child) == ["Maya", "Ben"]
  })
}

test "clearing the name, or leaving only spaces, lets the note go to those who are chosen" {
  play(() => {
    the = Cast()
    form = begun_note(the)
    form.type(name_field, "Benn")
    form.click("Post")
    expect_refused(the, form, "Benn")
    form.type(name_field, each("", "  "))
    form.click("Post")
    expect form.is_visible("Posted 1 note.") and the.board().map(it => it.child) == ["Maya"]
  })
}
