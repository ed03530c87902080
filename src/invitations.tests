// Inviting an address that's already invited, on a child's page and under People.
import test_tabs { BrowserTab, css }
import server/scenarios { Checkpoint, anonymous, checkpoint, wait }
import ./account { mailed_code, signed_in }
import ./cast { Cast, after_earlier_mail }
import ./children
import ./guardians
import ./main { play }
import ./people
import ./reset

with scenarios, test_tabs

// Sends the form on that child's page, or else under People, and returns why it was refused.
fn invite_by_form(the: Cast, child_id: Text?, name: Str, email: Str) -> Text? {
  tab = the.office.open_tab(if child_id is some(id) { "/children/{id}" } else { "/people" })
  tab.click(if child_id is none { "Invite someone" } else { "Add a guardian" })
  tab.type("Their name", name)
  tab.type("Their email", email)
  tab.click(if child_id is none { "Invite" } else { "Invite and add" })
  refusal = copy tab.texts(css(".form-error")).first()
  tab.close()
  refusal
}

fn guardians_of(the: Cast, child_id: Str) -> List<Text> {
  the.office.send(Server.guardians.list(child_id)).map(it => it.name)
}

fn mail_count(since: Checkpoint) -> Int {
  wait(20s)
  since.outgoing_calls("MAIL").size
}

fn accept(name: Str, since: Checkpoint) {
  anonymous().send(Server.reset.set_password(mailed_code(name, since), "a-password"))
}

test "an address that's invited under another name is refused, and its link still works" {
  play(() => {
    the = Cast()
    (ben, since) = (the.office.send(Server.children.add("Ben", "")), after_earlier_mail())
    expect invite_by_form(the, the.maya, "Grandma Jo", "jo@example.com") is none
    for place in [some(the.maya), some(ben), none] {
      expect invite_by_form(the, place, "Grandpa Al", "JO@example.com")
        == "That address is already invited as Grandma Jo."
    }

    expect guardians_of(the, the.maya) == ["Dana", "Sam", "Grandma Jo"]
    expect guardians_of(the, ben).is_empty() and mail_count(since) == 1
    accept("jo", since)
    expect signed_in("jo").send(Server.account.me()).name == "Grandma Jo"
  })
}

test "the same name is invited again as it was saved, and a refused form sends nothing" {
  play(() => {
    the = Cast()
    (ben, since) = (the.office.send(Server.children.add("Ben", "")), after_earlier_mail())
    expect invite_by_form(the, the.maya, "Grandma Jo", "jo@example.com") is none
    expect mail_count(since) == 1
    expect invite_by_form(the, the.maya, "Grandma Jo", "jo@example.com")
      == "Grandma Jo is already one of Maya's guardians."
    expect mail_count(since) == 1

    expect invite_by_form(the, ben, "grandma jo ", "jo@example.com") is none
    expect guardians_of(the, the.maya) == ["Dana", "Sam", "Grandma Jo"]
    expect guardians_of(the, ben) == ["Grandma Jo"] and mail_count(since) == 2

    tab = the.office.open_tab("/people")
    tab.click("Change jo@example.com")
    tab.click("Send a new link")
    expect mail_count(since) == 3
    accept("jo", since)
    expect signed_in("jo").send(Server.account.me()).name == "Grandma Jo"
  })
}
