import test_tabs { css }
import server/scenarios { wait }
import ./cast { Cast }
import ./main { play }

with scenarios

test "the office invites a new guardian, adds one who has an account, and removes one"
    with test_tabs {
  play(() => {
    the = Cast()
    tab = the.office.open_tab("/children/{the.maya}")
    tab.click("Add a guardian")
    tab.type("Their name", "Rosa")
    tab.type("Their email", "rosa@example.com")
    tab.type("Relation (optional)", "Grandma")
    tab.click("Invite and add")
    expect tab.count(css(".guardians .badge", text: "Can't sign in")) == 1

    tab.click("Add a guardian")
    tab.click("Has an account")
    tab.type("Name or email", "tes")
    tab.click("Tess (Tess@example.com)")
    tab.click("Add")

    tab.click("Change Sam")
    tab.click("Remove as guardian")
    tab.click("Remove")
    expect tab.texts(css(".guardians strong")) == ["Dana", "Rosa", "Tess"]
  })
}

test "the office corrects a guardian's phone number" with test_tabs {
  play(() => {
    the = Cast()
    tab = the.office.open_tab("/children/{the.maya}")
    tab.click("Change Sam")
    tab.click("Edit contact details")
    tab.type("Phone (optional)", "555-0199")
    tab.click("Save")
    expect tab.texts(css(".guardians small")) == ["Mom · 555-0101", "Dad · 555-0199"]
  })
}

test "a teacher's open page has \"My family\" just while they're a guardian" with test_tabs {
  play(() => {
    the = Cast()
    tab = the.teacher.open_tab("/follow-up")
    expect not tab.is_visible("My family")
    the.office.send(Server.guardians.add(the.maya, the.teacher_id, Contact {}))
    wait(5s)
    tab.click("My family")
    expect tab.texts(css("h1")) == ["Today isn't one of your days"]

    the.office.send(Server.guardians.remove(the.maya, the.teacher_id))
    wait(5s)
    expect not tab.is_visible("My family")
    expect tab.texts(css("h1")) == ["The office has no child on record for you"]
  })
}

test "a late edit doesn't bring back a guardian who has been removed" {
  play(() => {
    the = Cast()
    seen = the.office.send(Server.guardians.list(the.maya))[1].contact
    the.office.send(Server.guardians.remove(the.maya, the.sam_id))
    late_edit = Server.guardians.update(the.maya, the.sam_id, Edit.of(seen, Contact {}))
    expect the.office.send(late_edit) fails e
      and e.message == "That adult isn't one of Maya's guardians."
  })
}

test "only the office sees or changes a child's guardians" {
  play(() => {
    the = Cast()
    for other in [the.teacher, the.dana] {
      adding = Server.guardians.add(the.maya, the.teacher_id, Contact {})
      expect other.send(adding) fails e and e.kind is :forbidden
      expect other.send(Server.guardians.remove(the.maya, the.sam_id)) fails e
        and e.kind is :forbidden
      expect other.send(Server.guardians.list(the.maya)) fails e and e.kind is :forbidden
    }
  })
}
