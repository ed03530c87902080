// Choosing the children on "Write a note".
import test_tabs { BrowserTab, css }
import server/scenarios
import ./cast { Cast }
import ./mailbox { after_earlier_mail, subjects_to }
import ./main { play }

with scenarios, test_tabs

const name_field = "Who it's about"
const refusal = "Choose a child from the list, or clear this name."

// Ben is in Foxes, and Tess has chosen all of Owls and written "Boots".
fn begun_note(the: Cast) -> BrowserTab {
  _ = the.add_child("Ben", group: "Foxes")
  form = the.teacher.open_tab("/new-note")
  form.click("All of Owls")
  form.type("Note", "Boots")
  form
}

fn expect_refused(the: Cast, form: BrowserTab, typed: Str) {
  expect the.board().is_empty() and form.texts(css(".picker .field-error")) == [refusal]
  expect form.value(name_field) == typed and form.value("Note") == "Boots"
  expect form.is_visible("Remove: Maya (Owls)")
}

test "a name that's typed but not picked stops the note until it's picked" {
  play(() => {
    the = Cast()
    (form, since) = (begun_note(the), after_earlier_mail())
    form.type(name_field, "Benn")
    form.press("enter")
    expect the.board().is_empty()
    form.click("Post")
    expect_refused(the, form, "Benn")
    expect subjects_to("Dana", since).is_empty()

    form.type(name_field, "Ben")
    form.click("Post")
    expect_refused(the, form, "Ben")

    form.click(name_field)
    if each(true, false) { form.click("Ben (Foxes)") } else { form.press("enter") }
    form.press_in(name_field, "enter")
    expect the.board().is_empty() and not form.is_visible(refusal)
    form.click("Post")
    expect form.is_visible("Posted 2 notes.")
    expect the.board().map(it => it.child) == ["Maya", "Ben"]
  })
}

test "clearing a typed name, or leaving only spaces, lets the note go to those who are chosen" {
  play(() => {
    the = Cast()
    form = begun_note(the)
    form.type(name_field, "Benn")
    form.click("Post")
    expect_refused(the, form, "Benn")
    form.type(name_field, each("", "  "))
    form.click("Post")
    expect form.is_visible("Posted 1 note.") and the.board().map(it => it.child) == ["Maya"]
  })
}

test "Enter adds a matching child, whether or not the list is open" {
  play(() => {
    the = Cast()
    form = begun_note(the)
    form.type(name_field, "be")
    if each(true, false) { form.click("Post") }
    form.press("enter")
    expect the.board().is_empty() and form.is_visible("Remove: Ben (Foxes)")
    expect form.value(name_field) == "" and form.is_focused(name_field)
  })
}

test "a typed name is pointed out even if the note has another mistake" {
  play(() => {
    form = Cast().teacher.open_tab("/new-note")
    form.type(name_field, "Benn")
    form.click("Post")
    expect form.is_visible(refusal) and form.is_visible("This is required.")
  })
}

// ## Anything that's done in the field

const typings: List<Text> = ["Benn", "Ben", "Maya", "Foxes", " ", ""]
const keys: List<Text> = ["enter", "shift+enter", "escape", "down", "tab"]

type Typing = Int where 0 <= it < typings.size
type Key = Int where 0 <= it < keys.size
type Step = typed(Typing) | pressed(Key) | added_foxes | clicked_post | pressed_enter_in_day
type Steps = List<Step> where it.size <= 6

// The children whom the field shows as chosen.
fn children_with_chips(form: BrowserTab) -> List<Text> {
  everyone: List<Text> = ["Ben (Foxes)", "Maya (Owls)"]
  everyone.filter(it => form.is_visible("Remove: {it}"))
}

test "a note is only posted when it's sent, and then for everyone who was named" (steps: Steps) {
  set_time_limit(5m)
  play(() => {
    the = Cast()
    form = begun_note(the)
    for step in steps + [Step.clicked_post] {
      (typed, chosen) = (form.value(name_field), children_with_chips(form))
      match step {
        :typed(i) => form.type(name_field, typings[i])
        :pressed(i) => form.press_in(name_field, keys[i])
        :added_foxes => form.press_in("All of Foxes", "enter")
        :clicked_post => form.click("Post")
        :pressed_enter_in_day => form.press_in("The day that it matters", "enter")
      }

      is_sent = step is :clicked_post | :pressed_enter_in_day
      if is_sent and typed.is_blank() {
        expect the.board().map(it => "{it.child} ({it.group})").sorted() == chosen
        return
      }

      if is_sent { expect_refused(the, form, typed) }
      expect the.board().is_empty() and chosen.all(it => children_with_chips(form).has(it))
    }
  })
}
